// What the page says about the state of a tale.
import ../rules/facts { Fact }
import ../rules/fit { Misfit }
import ../rules/records { fewest_causes }
import ./passages { title }

pub fn verdict(causes: Int) -> Text {
  opinion = if causes == fewest_causes {
    "It can’t be done in fewer!"
  } else if causes <= fewest_causes + 3 {
    "The insurers may believe it, though it can be done in {fewest_causes}."
  } else {
    "A magnificently tall tale. With cleverer causes, it can be done in {fewest_causes}."
  }

  advice = if causes > fewest_causes { " You can take a cause out on the board." } else { "" }
  "One mishap and {causes} causes. {opinion}{advice}"
}

expect verdict(11).contains("insurers") and verdict(12).contains("tall tale")

pub fn hint_label(mishap: Fact) -> Text { "Hint for the {mishap.name}" }

pub fn objection(misfit: Misfit) -> Text {
  match misfit {
    :own_cause => "It needs something that it leads to, so it would be its own cause."
    :two_places(thing, other) => "“{title(other)}” already has other plans for {thing.label}."
    :already_explained(fact) => "“{fact.sentence}” already has another cause."
    :out_of_order => "It would have to come both before and after something that you’ve chosen."
    :second_mishap => "It would take a second mishap."
    :dead_end(choice) => "Since you chose “{title(choice)}”, this would leave the rest of the night with no explanation."
  }
}

expect objection(:two_places(:goat, :speech))
  == "“Light reading” already has other plans for the goat."
