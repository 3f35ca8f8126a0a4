// Taking back an invitation that was logged by mistake.
import test_tabs { css }
import server/scenarios
import ./account { joined }
import ./days { march }
import ./forecasts { figures, suggested }
import ./history { add_newcomers }
import ./invitations
import ./main { play }

with scenarios, test_tabs

test "a helper can't take an invitation back, and is told to ask a coordinator" {
  play(() => {
    (malik, ann) = (add_newcomers().malik, joined("ann"))
    tab = ann.open_tab("/days/2027-03-13")
    tab.click("Ask Malik")
    expect ann.send(Server.invitations.take_back(march(13), malik)) fails e and e.kind is :forbidden
    expect not tab.is_visible("Take it back")
    expect tab.has_text(css("dialog"), "Ask a coordinator to take it back.")

    tab.reload()
    expect figures(tab) == "Ask 3 more | 0 | 0.5 | 0.5 of 2"
    expect suggested(tab) == ["Rosa", "Theo", "Nina"]
    tab.visit("/barbers/{malik}")
    expect tab.is_visible("Resting until Mar 31, 2027")
  })
}
