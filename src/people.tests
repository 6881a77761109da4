import tasks
import test_tabs { css, open_tab }
import server/scenarios { TestClient, anonymous, checkpoint, start }
import ./account { mailed_code, signed_in }
import ./main { play, play_without_settings }
import ./people
import ./reset
import ./roles { Role }

// Returns someone whom the admin has invited, once they've chosen a password and signed in.
pub fn invited(name: Str, role: Role = :analyst) -> TestClient {
  (admin, since) = (signed_in("admin"), checkpoint())
  admin.send(Server.people.invite(name, "{name}@example.com", role))
  anonymous().send(Server.reset.set_password(mailed_code(name, since), "a-password"))
  signed_in(name)
}

pub fn id_of(staff: TestClient, name: Str) -> Text {
  everyone = staff.send(Server.people.list())
  copy (everyone.first_where(it => it.email == "{name}@example.com") else panic("not listed")).id
}

test "an admin invites another admin, demotes them, and disables them" with scenarios, test_tabs {
  play(() => {
    (office, since) = (signed_in("admin").open_tab("/account"), checkpoint())
    office.click("People")
    office.type("Their name", "ann")
    office.type("Their email", "ann@example.com")
    office.type("Their role", "admin")
    office.click("Invite")
    anonymous().send(Server.reset.set_password(mailed_code("ann", since), "a-password"))

    ann = signed_in("ann")
    expect ann.send(Server.people.list()).size == 2
    office.click("Change ann")
    office.click("Make reviewer")
    expect office.texts(css("tbody .role")) == ["admin", "reviewer"]
    expect ann.send(Server.people.list()) fails e and e.kind is :forbidden
    office.click("Change ann")
    office.click("Disable")
    expect ann.send(Server.people.list()) fails e and e.kind is :signed_out
  })
}

test "two people can't sign with the same name" with scenarios {
  play(() => {
    admin = signed_in("admin")
    for _ in 0..2 {
      admin.send(Server.people.invite("Ann Lee", "ann@example.com", :analyst))
    }

    expect admin.send(Server.people.invite(" ann lee", "lee@example.com", :analyst)) fails e
      and e.message == "Someone already signs with that name. Add an initial."
    expect admin.send(Server.people.list()).size == 2
  })
}

test "a name is taken even if it's typed with spaces or marks that don't show" with scenarios {
  play(() => {
    admin = signed_in("admin")
    admin.send(Server.people.invite("Ann Lee", "ann@example.com", :analyst))
    for name in ["Ann  Lee", "Ann\tLee", "Ann\u{a0}Lee", "An\u{200b}n Lee", "Ann \u{ad} Lee"] {
      expect admin.send(Server.people.invite(name, "lee@example.com", :analyst)) fails e
        and e.message == "Someone already signs with that name. Add an initial."
    }

    admin.send(Server.people.invite("Ann B. Lee", "lee@example.com", :analyst))
  })
}

test "nobody is invited under a name that doesn't show as it's saved" with scenarios {
  play(() => {
    admin = signed_in("admin")

    // The first shows as nothing, and the others as "Admin".
    for name in ["\u{ad}", "Admin\u{1}", "\u{202e}nimdA"] {
      expect admin.send(Server.people.invite(name, "ann@example.com", :reviewer)) fails e
        and e.message == "That name has a character that doesn't show. Type it again."
    }

    for i, name in ["Tomás O’Neill ", "山田\u{3000}花子", "علی\u{200c}رضا"] {
      admin.send(Server.people.invite(name, "ann{i}@example.com", :reviewer))
    }
  })
}

test "of two people who are invited at once under one name, just one gets it" with scenarios {
  play(() => {
    admin = signed_in("admin")
    simulate(only: [], () => {
      statuses = tasks.map_index(2, i => {
        admin.post_call(Server.people.invite("Ann", "ann{i}@example.com", :analyst)).status()
      })

      expect statuses.count(status => status == 200) == 1
      expect admin.send(Server.people.list()).map(it => it.name) == ["Admin", "Ann"]
    })
  })
}

test "withdrawing an invitation frees its name" with scenarios {
  play(() => {
    admin = signed_in("admin")
    admin.send(Server.people.invite("Ann", "typo@example.com", :analyst))
    admin.send(Server.people.withdraw(id_of(admin, "typo")))
    expect admin.send(Server.people.invite("Ann", "ann@example.com", :analyst)) succeeds
  })
}

test "the settings add another admin only under a name that's free" with scenarios {
  play(() => {
    (_, since) = (invited("ann"), checkpoint())

    // With no ADMIN_NAME, they'd be a second "Admin".
    start(["ADMIN_EMAIL=cy@example.com", each("ADMIN_NAME=Ann", "ADMIN_NAME=")])
    expect signed_in("admin").send(Server.people.list()).map(it => it.name) == ["Admin", "ann"]
    expect since.was_logged("set ADMIN_NAME to a name that nobody else signs with")

    start(["ADMIN_EMAIL=cy@example.com", "ADMIN_NAME=Cy"])
    expect signed_in("cy").send(Server.people.list()).map(it => it.name) == ["Admin", "ann", "Cy"]
  })
}

test "an ADMIN_NAME that's too long adds nobody" with scenarios {
  play_without_settings(() => {
    since = checkpoint()
    start([
      "ADMIN_EMAIL=cy@example.com",
      "ADMIN_PASSWORD=a-password",
      "ADMIN_NAME={"x".repeat(101)}",
    ])
    expect since.exit_codes() == [0, 1]  // The first is the server that `start` replaced.
    expect since.was_logged("keep ADMIN_NAME to 100 characters")

    start(["ADMIN_EMAIL=cy@example.com", "ADMIN_PASSWORD=a-password", "ADMIN_NAME=Cy"])
    expect signed_in("cy").send(Server.people.list()).map(it => it.name) == ["Cy"]
  })
}

test "a server with no settings starts, and says how to add an admin" with scenarios, test_tabs {
  play_without_settings(() => { expect open_tab("/").has_text(css("main"), "ADMIN_EMAIL") })
}

test "an admin can disable another, even the first, but not themselves" with scenarios {
  play(() => {
    (ann, first) = (invited("ann", :admin), signed_in("admin"))
    ann.send(Server.people.set_disabled(id_of(ann, "admin"), true))
    expect first.send(Server.people.list()) fails e and e.kind is :signed_out
    own_id = id_of(ann, "ann")
    expect ann.send(Server.people.set_disabled(own_id, true)) fails e and e.kind is :forbidden
  })
}
