// One bottle: what's in it, how it was made, its family and its history.
import icons { Icon }
import router
import time
import extra/tree_view
import extra/viewers/trees
import ../../share/codes
import ../../share/shelf_life { day_text, state_on }
import ../../src/bottles { BottlePage, Since }
import ../../src/family { Relative }
import ./as_of { AsOf, AsOfPicker, PastBanner }
import ./bottle_history { BottleHistory }
import ./disposal { DisposalButton }
import ./layout { Shell }
import ./parts { BottleLabel, CorrectionLinks, Expiry, StateBadge }
import ./today

view BottleScreen(
  number: Int,
  edit day: time.Date? = none,
  edit minute: time.TimeOfDay? = none,
) at "/bottles/{number}" in Shell {
  live dated = await Server.bottles.dated(number, AsOf { day: @day, minute: @minute }.cutoff())
  live when = AsOf { day: @day, minute: @minute }

  // When the date is changed, `dated` is still the last date's answer until the next one comes.
  live is_answered = @dated.cutoff == @when.cutoff()
  live name = if @is_answered {
    @dated.page?.recipe.name else "Not yet recorded"
  } else {
    "Waiting for the server"
  }

  <title>"{codes.bottle(number)} {@name}"</title>
  <header>
    <hgroup><p class="code">{codes.bottle(number)}</p><h1>{@name}</h1></hgroup>
    <AsOfPicker day={edit @day} minute={edit @minute}/>
  </header>
  <PastBanner as_of={@when} is_answered={@is_answered} on.leave={(@day, @minute) = (none, none)}/>
  if not @is_answered {
    <div class="notice" role="status">
      <p>
        "The server hasn't answered for this date yet, so nothing is shown for it. "
        "The answer will appear by itself."
      </p>
    </div>
  } else if @dated.page is some(bottle) {
    if @day is none {
      <Actions number={number} is_discarded={bottle.is_discarded}/>
    }
    <Warnings bottle={bottle} since={@dated.since} is_past={@day is not none}/>
    if bottle.clash is some(why) {
      <p class="notice clash"><strong>"Check dates. "</strong> {why}</p>
    }
    <div class="two-columns">
      <div class="stack">
        <BottleLabel label={bottle.label}/>
        <div class="row">
          <StateBadge
            state={state_on(@day else today.date, bottle.label.expiry, bottle.is_discarded)}
          />
          <Expiry label={bottle.label} when={@when}/>
        </div>
        <Preparation bottle={bottle}/>
      </div>
      <section>
        <h2>"Family"</h2><FamilyTree relatives={bottle.family} current={number} when={@when}/>
      </section>
    </div>
    <section><h2>"History"</h2><BottleHistory events={bottle.history}/></section>
  } else {
    <p class="empty">"This bottle hadn't been recorded by then."</p>
  }
}

view Actions(number: Int, is_discarded: Bool) {
  <div class="row not-printed">
    if not is_discarded {
      <a class="button" href="/bottles/new?source={number}"><Icon name={icons.pipette}/>"Dilute"</a>
    }
    <a class="button" href="/bottles/{number}/correct">
      <Icon name={icons.pen_line}/>"Propose a correction"
    </a>
    <DisposalButton number={number} is_discarded={is_discarded}/>
  </div>
}

view Warnings(bottle: BottlePage, since: Since, is_past: Bool) {
  if not bottle.waiting.is_empty() {
    <p class="notice">
      <strong>
        if is_past { "Under review at the time. " } else { "Under review. " }
      </strong>
      "This bottle would be changed by " <CorrectionLinks numbers={bottle.waiting}/> "."
    </p>
  }
  if not since.corrections.is_empty() {
    <p class="notice">
      <strong>"Corrected since. "</strong>
      "After " <CorrectionLinks numbers={since.corrections}/>
      ", the register now gives {since.concentration}"
      if since.expiry != bottle.label.expiry {
        if since.expiry is some(day) {
          ", and its expiry is now {day_text(day)}"
        } else {
          ", and it now has no expiry"
        }
      }
      "."
    </p>
  }
}

view Preparation(bottle: BottlePage) {
  <dl class="facts">
    for fact in bottle.facts {
      <div><dt>{fact.label}</dt><dd>{fact.value}</dd></div>
    }
  </dl>
}

view FamilyTree(relatives: [Relative], current: Int, when: AsOf) {
  live outline = trees.from_records(relatives, tree_item, it => it.source.map(source => "{source}"))
  live tree = tree_view.tree(
    @outline,
    selected: "{current}",
    selects_branches: true,
    on.select: if value.to_int() is some(number) { router.push(when.bottle_link(number)) },
  )

  <tree_view.Rows tree={@tree} label="Family" class="family"/>
  if relatives.size == 1 {
    <p class="muted">"Nothing has been diluted from this bottle."</p>
  }
}

fn tree_item(relative: Relative) -> trees.Item {
  trees.Item {
    id: "{relative.number}",
    label: "{codes.bottle(relative.number)} · {relative.name}",
    detail: relative.concentration,
    starts_open: true,
  }
}
