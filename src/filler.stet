// Makes up the text of a message that the script gives none.
import random
import ./post { Relation }
import ./script { Person }

const greetings = ["Hi", "Hello", "Dear", "Hey"]
const farewells = ["Thanks,", "Best,", "Cheers,", "Regards,"]

const new_openings = [
  "I wanted to raise this before the end of the week.",
  "Here's where things stand, as far as I can tell.",
  "This came up again today, so I'm putting it in writing.",
  "Do you have a few minutes to think about this?",
]

const reply_openings = [
  "That works for me.",
  "Thanks for the update. I have one small doubt about the timing.",
  "I'm not sure that I agree, but I could be persuaded.",
  "Sorry for the slow answer. Yes, let's go ahead.",
  "Good point, I hadn't thought of that.",
]

const follow_up_openings = [
  "Just checking that you saw this.",
  "One more thing that I forgot to mention: the date may move.",
  "Is there any news on this?",
]

const forward_openings = [
  "I thought that you should see this.",
  "Passing this on, since you know more about it than I do.",
  "For your information.",
]

const closings = [
  "Let me know what you think.",
  "I'm around for most of tomorrow if you'd like to talk.",
  "There's no hurry on my side.",
  "I'll keep an eye on it in the meantime.",
  "We can settle the details next week.",
]

// The same time always gives the same words. `relation` is none for a new conversation.
pub fn text(sent_at: Moment, sender: Person, to: [Person], relation: Relation?) -> List<Text> {
  var rng = random.new(u64.wrap(sent_at.seconds()))
  greeting = pick(edit rng, greetings)
  opening = match relation {
    none => pick(edit rng, new_openings)
    some(:reply) => pick(edit rng, reply_openings)
    some(:follow_up) => pick(edit rng, follow_up_openings)
    some(:forward) => pick(edit rng, forward_openings)
  }

  closing = pick(edit rng, closings)
  farewell = pick(edit rng, farewells)
  reader = if to is [only] { first_name(only) } else { "all" }
  ["{greeting} {reader},", "", opening, closing, "", farewell, first_name(sender)]
}

fn pick(edit rng: random.Rng, choices: [Str]) -> Text { choices[rng.below(choices.size)] }

// A name may be written as "Ann Lee" or as "Lee, Ann".
fn first_name(person: Person) -> Text {
  (before_comma, after_comma) = person.name.cut(',')
  (after_comma else before_comma).words().first() else person.handle
}
