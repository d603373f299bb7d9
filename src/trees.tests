test "the trees keep the links that were dropped or deleted" {
  played = story.play("""
    person ann
    person bob uses old-phone
    a: ann sends "Lunch" to bob
    x: bob sends "Re: Lunch" to ann
    b: bob replies to a subject "Dinner"
    ann follows up a
    ann forwards b to bob
    ann deletes a, b
    bob deletes a, b
    """)
  expect outline(played) == """
    a: ann sends "Lunch"
      b: bob replies to a "Dinner"
        #5: ann forwards b "Fwd: Dinner"
      #4: ann follows up a "Re: Lunch"

    x: bob sends "Re: Lunch"

    """
}

expect outline(story.play("")) == ""

test "a row that's too deep to indent still names its parent" {
  var script = "person ann\nm0: ann sends \"Deep\" to ann\n"
  for at in 1..=41 { script += "m{at}: ann replies to m{at - 1}\n" }
  expect outline(story.play(script)).lines()[39..] == [
    " ".repeat(78) + `m39: ann replies to m38 "Re: Deep"`,
    " ".repeat(80) + `m40: ann replies to m39 "Re: Deep"`,
    " ".repeat(80) + `m41: ann replies to m40 "Re: Deep"`,
  ]
}
