person ann "Ann Lee" <ann@acme.example> uses thunderbird zone +01:00
person bob uses outlook
person cat uses old-phone

plan: ann sends "Lunch on Friday" to bob bcc cat
  Shall we try the new place?
yes: bob replies to plan
  Yes, at noon.
wait 2h
too: cat replies to plan
booked: ann replies to yes cc cat
