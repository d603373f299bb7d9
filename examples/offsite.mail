# Six people plan an offsite, and their mail programs make a mess of the thread.
start 2024-03-04T09:00:00Z

program kiosk like old-phone
  signature "Sent from the lobby"

person ann "Ann Lee" <ann@acme.example> uses thunderbird
person bob "Okafor, Bob" <bob@acme.example> uses outlook zone -05:00
person jorg "Jörg Müller" <jorg@werk.example> uses outlook-german zone +01:00
person dee uses kiosk
person eve uses mutt
person fay uses iphone

plan: ann sends "Spring offsite: where shall we go?" to bob, jorg cc dee bcc eve
  We have a budget for two days in April.

  From what I hear, the lake house is free.

yes: bob replies all to plan
wait 2h
ja: jorg replies all to yes
  Schön! The second week suits me best.
when: dee replies all to ja
dates: ann replies all to when subject "Offsite dates" cc fay
tip: eve forwards plan to fay
fay replies to tip

wait 3d
ann follows up dates bcc eve
ann deletes yes
bob deletes plan, when
