import random { Rng }
import tasks
import test_tabs { css, open_tab }
import server/scenarios { TestClient, anonymous, checkpoint, kill, start, wait }
import ./account
import ./helpers {
  accept_link, account_id_of, invite_to_team, invited, mailed_code, pick, signed_in,
}
import ./main { play }
import ./people
import ./reset
import ./roles { Role }

test "a coordinator invites another, demotes them, and disables them" with scenarios, test_tabs {
  play(() => {
    (office, since) = (signed_in("admin").open_tab("/"), checkpoint())
    office.click("Team")
    office.type("Their name", "ann")
    office.type("Their email", "ann@example.com")
    office.type("Their role", "coordinator")
    office.click("Invite")
    anonymous().send(Server.reset.set_password(mailed_code("ann", since), "a-password"))

    ann = signed_in("ann")
    expect ann.send(Server.people.list()).size == 2
    office.click("Make ann@example.com a helper")
    expect ann.send(Server.people.list()) fails e and e.kind is :forbidden
    office.click("Disable ann@example.com")
    expect ann.send(Server.people.list()) fails e and e.kind is :signed_out
  })
}

test "a coordinator deletes an invitation to the team, and its link stops working"
    with scenarios, test_tabs {
  play(() => {
    admin = signed_in("admin")
    (code, office) = (invite_to_team(admin, "eve"), admin.open_tab("/people"))
    office.click("Delete eve@example.com")
    expect office.texts(css(".who strong")) == ["Coordinator"]
    expect accept_link(code) fails _
  })
}

test "a helper can't invite anyone, give a role or disable an account" with scenarios {
  play(() => {
    ((ann, ann_id), (_, bo_id)) = (invited("ann"), invited("bo"))
    expect invite_to_team(ann, "cy") fails e and e.kind is :forbidden
    for call in [
      Server.people.set_role(ann_id, :coordinator),
      Server.people.set_disabled(bo_id, true),
    ] {
      expect ann.send(call) fails e and e.kind is :forbidden
    }
  })
}

test "a coordinator can disable another, even the first, but not themselves" with scenarios {
  play(() => {
    ((ann, ann_id), first) = (invited("ann", :coordinator), signed_in("admin"))
    _ = ann.send(Server.people.set_disabled(account_id_of(ann, "admin"), true))
    expect first.send(Server.people.list()) fails e and e.kind is :signed_out
    expect ann.send(Server.people.set_disabled(ann_id, true)) fails e and e.kind is :forbidden
  })
}

test "a coordinator who is disabled or made a helper loses the invitations that they sent last"
    with scenarios, test_tabs {
  play(() => {
    (admin, (dee, _)) = (signed_in("admin"), invited("dee", :coordinator))
    lost_codes = [invite_to_team(dee, "dee2", :coordinator), invite_to_team(dee, "eve")]
    accept_link(invite_to_team(dee, "bo"))
    _ = invite_to_team(dee, "cy")
    cys_code = invite_to_team(admin, "cy")
    kill()
    start([])

    (removal, restoral): (Str, Str) = each(
      ("Disable dee@example.com", "Enable dee@example.com"),
      ("Make dee@example.com a helper", "Make dee@example.com a coordinator"),
    )
    office = admin.open_tab("/people")
    for button in [removal, restoral] {
      office.click(button)
      for code in lost_codes { expect accept_link(code) fails _ }
      expect office.texts(css(".who strong")).sorted() == ["Coordinator", "bo", "cy", "dee"]
      expect office.count(css("[data-kind=warning]")) == 1
        and office.is_visible(
          "The invitations that dee sent to dee2@example.com and eve@example.com were withdrawn."
        )
    }

    accept_link(cys_code)
    accept_link(invite_to_team(admin, "eve"))
    for name in ["bo", "cy", "eve"] {
      expect signed_in(name).send(Server.account.my_name()) == name
    }
  })
}

test "whoever disables a coordinator is told what went, if anything, even after a lost reply"
    with scenarios, test_tabs {
  play(() => {
    ((dee, _), _) = (invited("dee", :coordinator), invited("bo", :coordinator))
    _ = invite_to_team(dee, "eve")
    office = signed_in("admin").open_tab("/people")
    office.click("Disable bo@example.com")
    expect office.count(css("[data-kind=warning]")) == 0
    office.set_network(:lost_reply(1), only: "/_calls/people/set_disabled")
    office.click("Disable dee@example.com")
    wait(1m)
    expect office.is_visible("The invitation that dee sent to eve@example.com was withdrawn.")
  })
}

test "no invitation is left if one is sent and one is accepted just as their sender is removed"
    with scenarios {
  set_time_limit(2m)
  play(() => {
    (admin, (dee, dee_id)) = (signed_in("admin"), invited("dee", :coordinator))
    code = invite_to_team(dee, "bo")
    removal =
      each(Server.people.set_disabled(dee_id, true), Server.people.set_role(dee_id, :helper))
    simulate(only: [], () => {
      statuses = tasks.map_index(3, i => match i {
        0 => admin.post_call(removal).status()
        1 => dee.post_call(Server.people.invite("dee2", "dee2@example.com", :coordinator)).status()
        else => anonymous().post_call(Server.reset.set_password(code, "a-password")).status()
      })

      expect statuses[0] == 200 and statuses.all(it => it < 500)
      listed = admin.send(Server.people.list())
      expect listed.all(it => not it.is_invited)
      expect listed.any(it => it.name == "bo") == (statuses[2] == 200)
    })
  })
}

// ## Random histories of the team

// `sender` is none once they've accepted, and `code` is the one in their link while that works.
data Teammate { role: Role, sender: Text? = none, code: Text? = none, is_disabled: Bool = false }

fn Teammate.is_in_charge(self) -> Bool {
  @role is :coordinator and @sender is none and not @is_disabled
}

type Team = Map<Text, Teammate>

// Has a coordinator do something about someone else, on the server and in `team`. Returns the code
// that's mailed, if there is one.
fn take_step(edit rng: Rng, edit team: Team) -> Text? {
  actor = pick(edit rng, team.keys().filter(it => team.get(it)?.is_in_charge() == true))
  names: List<Text> = ["admin", "ann", "bo", "cy", "dee"]
  name = pick(edit rng, names.filter(it => it != actor))
  (staff, role) = (signed_in(actor), pick(edit rng, [Role.helper, :coordinator, :coordinator]))
  was = team.get(name) else Teammate { role, sender: actor }
  var reported = List<Text>()
  match if team.has(name) { rng.below(6) } else { 0 } {
    0 if was.sender is not none and not was.is_disabled => {
      code = invite_to_team(staff, name, role)
      team[name] = Teammate { role, sender: actor, code }
      return code
    }
    1 | 2 if was.code is some(code) => {
      accept_link(code)
      team[name] = Teammate { role: was.role }
    }
    3 if was.sender is not none => {
      staff.send(Server.people.withdraw(account_id_of(staff, name)))
      _ = team.swap_remove(name)
    }
    0 | 4 => {
      reported =
        staff.send(Server.people.set_disabled(account_id_of(staff, name), not was.is_disabled))
      team[name] = Teammate { ..was, is_disabled: not was.is_disabled, code: none }
    }
    else => {
      reported = staff.send(Server.people.set_role(account_id_of(staff, name), role))
      team[name] = Teammate { ..was, role }
    }
  }

  in_charge = team.keys().filter(it => team.get(it)?.is_in_charge() == true)
  lapsed =
    team.keys().filter(it => team.get(it)?.sender is some(sender) and not in_charge.has(sender))
  expect reported == lapsed.map(it => Text("{it}@example.com")).sorted()
  team.retain((who, _) => not lapsed.has(who))
  listed = staff.send(Server.people.list())
    .map(it => (Text(it.email.cut('@').0), it.role.name, it.is_invited, it.is_disabled))
  expected = team.map((who, it) => (who, it.role.name, it.sender is not none, it.is_disabled))
  expect listed.sorted() == expected.sorted()
  none
}

test "an invitation lasts just as long as its last sender stays a coordinator" (seed: u64)
    with scenarios {
  set_time_limit(2m)
  play(() => {
    var rng = random.new(seed), team = Team(), codes = List<Text>()
    team["admin"] = Teammate { role: :coordinator }
    _ = invited("dee", :coordinator)
    team["dee"] = Teammate { role: :coordinator }
    for _ in 0..20 {
      if take_step(edit rng, edit team) is some(code) { codes.push(code) }
    }

    for code in codes {
      if team.any((_, it) => it.code == code) {
        accept_link(code)
      } else {
        expect accept_link(code) fails _
      }
    }
  })
}
