// One correction: what it changes, which bottles it reaches, and what was decided.
import calls
import icons { Icon }
import locale
import ../../share/codes
import ../../src/corrections { Drift, Outcome, Review }
import ./amendment_list { AmendmentList }
import ./change_tables { DifferenceTable, EffectTable, NewClashes, reach_text }
import ./layout { Shell }
import ./parts { CorrectionLinks }

view ReviewScreen(number: Int) at "/corrections/{number}" in Shell {
  live review = await Server.corrections.review(number)

  <title>"Correction {codes.correction(number)}"</title>
  <hgroup>
    <p class="code">{codes.correction(number)}</p>
    <h1>
      "Correction to "
      <a href="/bottles/{@review.bottle}">"{codes.bottle(@review.bottle)} {@review.bottle_name}"</a>
    </h1>
  </hgroup>
  match @review.stage {
    :waiting => {}
    :out_of_date(drift) => <OutOfDate bottle={@review.bottle} drift={drift}/>
    :decided(outcome) => <Stamp outcome={outcome}/>
  }
  <div class="two-columns">
    <section>
      <h2>"Proposal"</h2>
      <DifferenceTable
        differences={@review.differences}
        label="Proposal"
        was="Entered"
        now="Proposed"
      />
      <figure class="reason">
        <blockquote>{@review.reason}</blockquote>
        <figcaption>"{@review.proposed.name}, {locale.date_time(@review.proposed.at)}"</figcaption>
      </figure>
      if @review.may_amend {
        <div class="row not-printed">
          <a class="button" href="/corrections/{number}/amend">
            <Icon name={icons.pen_line}/>"Amend"
          </a>
        </div>
      }
    </section>
    <section><Reach review={@review}/></section>
  </div>
  if not @review.amendments.is_empty() {
    <section><h2>"Amendments"</h2><AmendmentList amendments={@review.amendments}/></section>
  }
  if @review.stage is not :decided(_) {
    <section class="not-printed"><h2>"Decision"</h2><DecisionForm review={@review}/></section>
  }
}

view Reach(review: Review) {
  if review.effects.is_empty() {
    <h2>"Reached no bottle"</h2>
    <p class="muted">"This correction has changed no concentration."</p>
  } else {
    verb = if review.stage is :waiting { "Would reach" } else { "Reached" }
    <h2>"{verb} {reach_text(review.effects)}"</h2>
    <NewClashes bottles={review.to_check}/>
    <EffectTable effects={review.effects} proposed_at={review.proposed.at}/>
  }
}

view OutOfDate(bottle: Int, drift: Drift) {
  <div class="notice stack" role="status">
    <p>
      <strong>"This can't be approved. "</strong>
      "Since it was proposed, {codes.bottle(bottle)} has been changed by "
      <CorrectionLinks numbers={drift.causes}/>
      ". If it's still needed, "
      <a href="/bottles/{bottle}/correct">"propose it again"</a>
      "."
    </p>
    if drift.differences.is_empty() {
      <p>"Those changes cancel out."</p>
    } else {
      <DifferenceTable
        differences={drift.differences}
        label="Changed since"
        was="When proposed"
        now="Now"
      />
    }
  </div>
}

view Stamp(outcome: Outcome) {
  <div class="row outcome" role="status">
    <strong class="stamp {outcome.verdict.name}">{outcome.verdict.name}</strong>
    <div>
      <p>"by {outcome.byline.name}, {locale.date_time(outcome.byline.at)}"</p>
      if not outcome.comment.is_blank() { <q>{outcome.comment}</q> }
    </div>
  </div>
}

// The button that's pressed gives the verdict.
view DecisionForm(review: Review) {
  live decision = calls.deciding_on(review.fingerprint)

  if review.why_not is some(reason) { <p class="muted">{reason}</p> }
  if review.verdicts.is_empty() { return }
  <form
    class="decision"
    on.submit={await Server.corrections.decide(review.number, @decision.seen, form)}
  >
    <label>
      "Comment"
      <textarea name="comment" rows="2"></textarea>
    </label>
    <footer>
      if review.verdicts.has(:approved) and review.stage is :waiting {
        <button class="primary" name="verdict" value="approved">"Approve"</button>
      }
      if review.verdicts.has(:rejected) {
        <button name="verdict" value="rejected">"Reject"</button>
      }
      if review.verdicts.has(:withdrawn) {
        <button name="verdict" value="withdrawn">"Withdraw"</button>
      }
    </footer>
  </form>
}
