import test_tabs { css, open_tab }
import server/scenarios { TestClient, anonymous, checkpoint, kill, start }
import ./account { mailed_code, signed_in }
import ./main { play }
import ./people
import ./reset
import ./roles { Role }

// Returns someone whom the coordinator has invited, and their account's id.
pub fn invited(name: Str, role: Role = :helper) -> (TestClient, Text) {
  admin = signed_in("admin")
  accept(invite_to_team(admin, name, role))
  (signed_in(name), id_of(admin, name))
}

// Returns the code in the link that they're mailed.
fn invite_to_team(sender: TestClient, name: Str, role: Role = :helper) -> Text {
  since = checkpoint()
  sender.send(Server.people.invite(name, "{name}@example.com", role))
  mailed_code(name, since)
}

fn accept(code: Str) {
  anonymous().send(Server.reset.set_password(code, "a-password"))
}

fn id_of(staff: TestClient, name: Str) -> Text {
  everyone = staff.send(Server.people.list())
  copy (everyone.first_where(it => it.email == "{name}@example.com") else panic("not listed")).id
}

test "a coordinator invites another, demotes them, and disables them" with scenarios, test_tabs {
  play(() => {
    (office, since) = (signed_in("admin").open_tab("/"), checkpoint())
    office.click("Team")
    office.type("Their name", "ann")
    office.type("Their email", "ann@example.com")
    office.type("Their role", "coordinator")
    office.click("Invite")
    anonymous().send(Server.reset.set_password(mailed_code("ann", since), "a-password"))

    ann = signed_in("ann")
    expect ann.send(Server.people.list()).size == 2
    office.click("Make ann@example.com a helper")
    expect ann.send(Server.people.list()) fails e and e.kind is :forbidden
    office.click("Disable ann@example.com")
    expect ann.send(Server.people.list()) fails e and e.kind is :signed_out
  })
}

test "a helper can't invite anyone, give a role or disable an account" with scenarios {
  play(() => {
    ((ann, ann_id), (_, bo_id)) = (invited("ann"), invited("bo"))
    for call in [
      Server.people.invite("cy", "cy@example.com", :helper),
      Server.people.set_role(ann_id, :coordinator),
      Server.people.set_disabled(bo_id, true),
    ] {
      expect ann.send(call) fails e and e.kind is :forbidden
    }
  })
}

test "a coordinator can disable another, even the first, but not themselves" with scenarios {
  play(() => {
    ((ann, ann_id), first) = (invited("ann", :coordinator), signed_in("admin"))
    ann.send(Server.people.set_disabled(id_of(ann, "admin"), true))
    expect first.send(Server.people.list()) fails e and e.kind is :signed_out
    expect ann.send(Server.people.set_disabled(ann_id, true)) fails e and e.kind is :forbidden
  })
}

test "a coordinator who is disabled or made a helper loses the invitations that they sent last"
    with scenarios, test_tabs {
  play(() => {
    (admin, (dee, _)) = (signed_in("admin"), invited("dee", :coordinator))
    lost_codes = [invite_to_team(dee, "dee2", :coordinator), invite_to_team(dee, "eve")]
    accept(invite_to_team(dee, "bo"))
    _ = invite_to_team(dee, "cy")
    cys_code = invite_to_team(admin, "cy")
    kill()
    start([])

    (removal, restoral): (Str, Str) = each(
      ("Disable dee@example.com", "Enable dee@example.com"),
      ("Make dee@example.com a helper", "Make dee@example.com a coordinator"),
    )
    office = admin.open_tab("/people")
    for button in [removal, restoral] {
      office.click(button)
      for code in lost_codes { expect accept(code) fails _ }
      expect office.texts(css(".who strong")).sorted() == ["Coordinator", "bo", "cy", "dee"]
      expect office.count(css("[data-kind=warning]")) == 1
        and office.is_visible(
          "The invitations that dee sent to dee2@example.com and eve@example.com were withdrawn."
        )
    }

    accept(cys_code)
    accept(invite_to_team(admin, "eve"))
    for name in ["bo", "cy", "eve"] {
      expect signed_in(name).send(Server.account.my_name()) == name
    }
  })
}
