# The built-in mail programs, written as a script would write its own. Each is a likeness of the
# real one's best-known habits, and not an exact copy of any version. They start from `standard`,
# whose habits README.md lists.

program thunderbird
  mailer "Mozilla Thunderbird"
  quote above
  link-forwards yes

program gmail
  link-forwards yes

program apple-mail
  mailer "Apple Mail"
  link-forwards yes

program iphone like apple-mail
  mailer "iPhone Mail"
  signature "Sent from my iPhone"

program outlook
  mailer "Microsoft Outlook"
  reply-prefix "RE:"
  forward-prefix "FW:"
  prefixes replace
  quote block
  link-forwards yes

program outlook-german like outlook
  reply-prefix "AW:"
  forward-prefix "WG:"
  prefixes once

program mutt
  mailer "Mutt"
  quote above
  forward attached

program the-bat
  mailer "The Bat!"
  prefixes count
  quote above

program eudora
  mailer "QUALCOMM Windows Eudora"
  quote above
  references nothing

# These two stand for kinds of program, and no particular one.
program old-phone
  mailer "PocketMail 1.2"
  prefixes stack
  subject-limit 30
  quote nothing
  in-reply-to no
  references nothing

program helpdesk
  mailer "Helpdesk"
  reply-prefix "[Support] Re:"
  quote block
  in-reply-to no
  references ends
