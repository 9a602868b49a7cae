// An order's terms, in the words that the book, the ride and the receipt all use.
import ../rules/cream { whole_lump_grams }
import ../rules/eggs { eggs_packed }
import ../rules/orders { Order, Term, Wanted, wanted_on }

pub fn describe_term(order: Order, term: Term) -> Text {
  match term {
    :jar => describe_wanted(wanted_on(order.day))
    :eggs if order.day.eggs == 0 => "No eggs needed"
    :eggs if order.day.eggs == eggs_packed => "All {eggs_packed} eggs"
    :eggs => "At least {order.day.eggs} eggs"
    :bell => "Bell at {order.bell()} s"
  }
}

// A line breaks between two terms, and never inside one.
pub view Terms(order: Order) {
  for index, term in Term.all key index {
    if index > 0 { " · " }
    <span style.white-space="nowrap">{describe_term(order, term)}</span>
  }
}

fn describe_wanted(wanted: Wanted) -> Text {
  match wanted {
    :cream(stage) => stage.label
    :butter(least, most) if least == most => "Butter, {least} g"
    :butter(least, most) if most < whole_lump_grams => "Butter, {least} to {most} g"
    :butter(0, _) => "Any butter"
    :butter(least, _) => "Butter, {least} g or more"
  }
}
