// The celebration of all 24 stamps, which is shown in the book and at the stall.
import ../art/celebration
import ../records
import ../rules/market { pounds }
import ../rules/orders { weeks }
import ./canvas { Canvas }

pub view FullBook() {
  if records.book.is_full() {
    takings = weeks.sum(week => records.book.takings_in(week))
    <section class="celebration">
      <Canvas
        class="cheering"
        aria-label="All six customers, cheering under confetti"
        on.paint={celebration.draw(value.pen, value.seconds)}
      />
      <p><b>"All 24 stamps!"</b>" The whole town cheers. Your takings are {pounds(takings)}."</p>
    </section>
  }
}
