// Offers the sample laboratory to an admin, and afterward says that it's made up.
import widgets/dialog
import ../../src/sample

pub view SampleNotice() {
  live availability = Server.sample.availability()

  match @availability {
    some(:offered) => <div class="notice row">
      <p>"Just trying it out? Start with a made-up laboratory's last two months."</p>
      <button class="end" on.click={await load()}>"Load the sample laboratory"</button>
    </div>
    some(:loaded) => <p class="muted">
      "This register began with the sample laboratory, whose people and entries are made up."
    </p>
    else => {}
  }
}

fn load() {
  is_sure = await dialog.confirm(
    "Load the sample laboratory?",
    detail: "History can't be erased, so it will stay in this register for good.",
    accept: "Load it",
  )
  if is_sure { await Server.sample.load() }
}
