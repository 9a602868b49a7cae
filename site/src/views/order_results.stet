// What a customer makes of a delivery, and the receipt for an order.
import icons { Icon }
import ../records
import ../rules/market { Delivery, pounds, tip_per_second }
import ../rules/orders { Day, Order, Term, Week }
import ./terms { describe_term }

// A customer speaks of the first thing that's wrong.
type Outcome = underdone | overdone | short_of_eggs | late | filled

fn outcome_of(order: Order, delivery: Delivery) -> Outcome {
  match order.doneness_of(delivery) {
    :underdone => :underdone
    :overdone => :overdone
    :just_right if not order.is_met(:eggs, delivery) => :short_of_eggs
    :just_right if not order.is_met(:bell, delivery) => :late
    :just_right => :filled
  }
}

// A customer who takes a full pat never finds the jar overdone, and the innkeeper needs no eggs.
table remark(day: Day, outcome: Outcome) -> Str {
  :monday    | :filled        => "Just what my buns were waiting for!"
  :monday    | :late          => "Too late. The ovens have gone cold."
  :monday    | :short_of_eggs => "I can’t glaze a loaf with eggshells."
  :monday    | _              => "My buns need more butter than that."
  :tuesday   | :filled        => "Light as a cloud! My éclairs thank you."
  :tuesday   | :late          => "The party has begun, with empty éclairs."
  :tuesday   | :short_of_eggs => "A meringue takes all six eggs, my dear."
  :tuesday   | :overdone      => "Butter? I can’t pipe butter into an éclair!"
  :tuesday   | :underdone     => "That won’t hold a peak. I said whipped."
  :wednesday | :filled        => "Right on the scales. That goes in my window."
  :wednesday | :late          => "Sorry, the shutters are down."
  :wednesday | :short_of_eggs => "I sell eggs by the box, not by the puddle."
  :wednesday | :overdone      => "Too heavy. That won’t fit my wrappers."
  :wednesday | :underdone     => "That’s short of butter, and my scales never lie."
  :thursday  | :filled        => "Thick enough to stand a spoon in. Scones, everyone!"
  :thursday  | :late          => "Teatime is over, I’m afraid."
  :thursday  | :short_of_eggs => "Lovely cream, but what of my egg sandwiches?"
  :thursday  | :overdone      => "Oh dear, it has gone too far. I only wanted it thick."
  :thursday  | :underdone     => "That would run straight off a scone."
  :friday    | :filled        => "Butter, and ahead of the coach! Have one on the house."
  :friday    | :late          => "The coach party has eaten its toast dry, and gone."
  :friday    | _              => "Any butter would have done. That’s cream."
  :saturday  | :filled        => "Fit for the Squire’s table, and I don’t say that often."
  :saturday  | :late          => "The gong has gone. The Squire does not wait."
  :saturday  | :short_of_eggs => "The Squire’s soufflé takes six eggs. Six!"
  :saturday  | _              => "The Squire has a full pat of butter, or none at all."
}

pub fn customers_remark(order: Order, delivery: Delivery) -> Str {
  remark(order.day, outcome_of(order, delivery))
}

pub view OrderResults(order: Order, delivery: Delivery) {
  <p class="journey">
    "{order.day.customer}, {order.day.title} of week {order.week} · {order.day.country.title}"
  </p>
  <dl class="terms">
    for term in Term.all {
      is_met = order.is_met(term, delivery)
      <dt>{describe_term(order, term)}</dt>
      <dd class="brought">{describe_brought(delivery, term)}</dd>
      <dd class="verdict" class.met={is_met}>
        <Icon name={if is_met { icons.check } else { icons.x }}/>
        if is_met { "Met" } else { "Missed" }
      </dd>
    }
  </dl>
  <dl class="receipt">
    if order.is_filled_by(delivery) {
      <dt>"Order filled"</dt>
      <dd>{pounds(order.day.price)}</dd>
      <dt>"{delivery.seconds_early(order.bell())} s early at {tip_per_second}p"</dt>
      <dd>{pounds(order.tip_for(delivery))}</dd>
    } else {
      <dt>"Order not filled"</dt>
      <dd>{pounds(0)}</dd>
    }
    <dt class="total">"Total"</dt>
    <dd class="total">{pounds(order.pay_for(delivery))}</dd>
  </dl>
  if records.book.is_stamped(order) {
    <p class="record">
      "This order is stamped, and your best pay is {pounds(records.book.best_pay(order))}."
      if Week.of(order.week + 1) is some(next) and records.book.is_open(next) {
        " Week {next} is open."
      }
    </p>
  }
}

fn describe_brought(delivery: Delivery, term: Term) -> Text {
  match term {
    :jar if delivery.stage == :butter => "Butter, {delivery.grams} g"
    :jar => delivery.stage.label
    :eggs => delivery.eggs.with_noun("egg")
    :bell => "{delivery.seconds} s"
  }
}
