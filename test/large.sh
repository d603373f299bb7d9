#!/bin/sh
# Runs the built program, $PROGRAM, on many people, on one very deep thread, on a busy list, and on
# many messages with one fixed id.
set -eu

count_messages() { cat "$1"/mailboxes/*/*.mbox | grep -c '^Message-ID: '; }

awk 'BEGIN {
  for (p = 0; p < 200; p++) print "person p" p
  for (t = 0; t < 10000; t++) {
    print "m" t ": p" t % 200 " sends \"Topic " t "\" to p" (t + 1) % 200 " cc p" (t + 2) % 200
    print "p" (t + 1) % 200 " replies all to m" t
  }
}' | "$PROGRAM" - wide
[ "$(count_messages wide)" = 60000 ]
[ "$(grep -c '"verdict": "recoverable"' wide/truth.json)" = 30000 ]

awk 'BEGIN {
  print "program terse\n  quote nothing\n  references ends"
  print "person p0 uses terse\nperson p1 uses terse\nm0: p0 sends \"Deep\" to p1"
  for (n = 1; n < 50000; n++) print "m" n ": p" n % 2 " replies to m" n - 1
}' | "$PROGRAM" - deep
[ "$(count_messages deep)" = 100000 ]
[ "$(wc -c < deep/conversations.txt)" -lt 10000000 ]
grep -qx 'p0: 49,999 of 49,999 links recoverable' deep/links.txt

awk 'BEGIN {
  print "mailing-list dev\n  tag \"[dev]\"\n  reply-to list\n  message-id replace"
  for (p = 0; p < 500; p++) print "person p" p "\np" p " joins dev"
  for (t = 0; t < 100; t++) {
    print "m" t ": p" t " sends \"Topic " t "\" to dev"
    print "p" t + 1 " replies to m" t
  }
}' | "$PROGRAM" - list
[ "$(count_messages list)" = 100200 ]
[ "$(grep -c '"verdict": "recoverable"' list/truth.json)" = 50000 ]

awk 'BEGIN {
  print "program scanner\n  message-id fixed\nperson scan uses scanner\nperson bob"
  for (n = 0; n < 20000; n++) print "m" n ": scan sends \"Scan " n "\" to bob\nbob replies to m" n
}' | "$PROGRAM" - fixed
[ "$(grep -cx 'Message-ID: <scan.fixed@example.com>' fixed/mailboxes/scan/Sent.mbox)" = 20000 ]
grep -qx 'bob: 0 of 20,000 links recoverable' fixed/links.txt
[ "$(grep -c '"verdict": "ambiguous"' fixed/truth.json)" = 40000 ]
[ "$(grep 'threads by headers' fixed/links.txt | tr -cd '(')" = '((' ]
