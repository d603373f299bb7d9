test "the trees keep the links that were dropped or deleted" {
  played = story.play("""
    person ann
    person bob uses old-phone
    a: ann sends "Lunch" to bob
    x: bob sends "Re: Lunch" to ann
    b: bob replies to a subject "Dinner"
    ann follows up a
    ann forwards b to bob
    ann deletes a, b
    bob deletes a, b
    """)
  expect outline(played) == """
    a: ann sends "Lunch"
      b: bob replies to a "Dinner"
        #5: ann forwards b "Fwd: Dinner"
      #4: ann follows up a "Re: Lunch"

    x: bob sends "Re: Lunch"

    """
}

expect outline(story.play("")) == ""
