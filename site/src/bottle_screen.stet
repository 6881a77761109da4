// One bottle: what's in it, how it was made, its family and its history.
import icons { Icon }
import router
import extra/tree_view
import extra/viewers/trees
import ../../share/codes
import ../../src/bottles { BottlePage }
import ../../src/family { Relative }
import ./bottle_history { BottleHistory }
import ./layout { Shell }
import ./parts { BottleLabel, CorrectionLinks }

view BottleScreen(number: Int) at "/bottles/{number}" in Shell {
  live bottle = await Server.bottles.page(number)

  <title>"{codes.bottle(number)} {@bottle.recipe.name}"</title>
  <header>
    <hgroup>
      <p class="code">{codes.bottle(number)}</p>
      <h1>{@bottle.recipe.name}</h1>
    </hgroup>
    <a class="button" href="/bottles/new?source={number}"><Icon name={icons.pipette}/>"Dilute"</a>
    <a class="button" href="/bottles/{number}/correct">
      <Icon name={icons.pen_line}/>"Propose a correction"
    </a>
  </header>
  if not @bottle.waiting.is_empty() {
    <p class="notice">
      <strong>"Under review. "</strong>
      "This bottle would be changed by "
      <CorrectionLinks numbers={@bottle.waiting}/>
      "."
    </p>
  }
  <div class="two-columns">
    <div class="stack"><BottleLabel label={@bottle.label}/><Preparation bottle={@bottle}/></div>
    <section><h2>"Family"</h2><FamilyTree relatives={@bottle.family} current={number}/></section>
  </div>
  <section><h2>"History"</h2><BottleHistory events={@bottle.history}/></section>
}

view Preparation(bottle: BottlePage) {
  <dl class="facts">
    for fact in bottle.facts {
      <div><dt>{fact.label}</dt><dd>{fact.value}</dd></div>
    }
  </dl>
}

view FamilyTree(relatives: [Relative], current: Int) {
  live outline = trees.from_records(relatives, tree_item, it => it.source.map(source => "{source}"))
  live tree = tree_view.tree(
    @outline,
    selected: "{current}",
    selects_branches: true,
    on.select: router.push("/bottles/{value}"),
  )

  <tree_view.Rows tree={@tree} label="Family" class="family"/>
  if relatives.size == 1 {
    <p class="muted">"Nothing has been diluted from this bottle."</p>
  }
}

fn tree_item(relative: Relative) -> trees.Item {
  trees.Item {
    id: "{relative.number}",
    label: "{codes.bottle(relative.number)} · {relative.name}",
    detail: relative.concentration,
    starts_open: true,
  }
}
