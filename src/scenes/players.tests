import test_tabs { css, open_tab }
import server/scenarios { becomes_true }
import ../account { join_by_form, joined }
import ../helpers/games { link_code, start_bracelet, three_friends }
import ../helpers/samples { usual_pool }
import ../main { play }

with scenarios, test_tabs

test "a friend with no account follows the link, joins, and appears on the host's screen" {
  play(() => {
    ann = joined("Ann")
    id = start_bracelet(ann)
    (host, path) = (ann.open_tab("/bracelets/{id}?show=players"), "/join/{link_code(ann, id)}")
    expect host.value("Invitation link").starts_with("http")
      and host.value("Invitation link").ends_with(path)

    friend = open_tab(path, browser: "phone")
    join_by_form(friend, "Bo")
    expect friend.is_visible("Ann invites you to share a bracelet")
      and friend.is_visible("1 player so far")
    friend.click("Join the game")
    expect friend.is_visible("Here so far: Ann, Bo")
    expect friend.texts(css(".charm")) == ["warm", "tall", "night"]
    expect becomes_true(5s, () => host.texts(css(".player-name")) == ["Ann (you)", "Bo"])
  })
}

test "a player who opens the link again is shown the way in, and isn't asked to join" {
  play(() => {
    (id, ann, bo, _) = three_friends(usual_pool)
    tab = bo.open_tab("/join/{link_code(ann, id)}")
    expect tab.is_visible("3 players so far") and not tab.is_visible("Join the game")
    tab.click("You're in. Open it")
    expect tab.address() == "/bracelets/{id}" and tab.texts(css("h1")) == ["Cousins"]
  })
}

test "a link that's been replaced says so" {
  play(() => {
    (id, ann, _, _) = three_friends()
    code = link_code(ann, id)
    ann.open_tab("/bracelets/{id}?show=players").click("Replace the link")
    expect joined("Di")
      .open_tab("/join/{code}")
      .is_visible("This link no longer works. Ask the host for a new one.")
  })
}

test "the host removes one player, hands over to another, and leaves" {
  play(() => {
    (id, ann, bo, cy) = three_friends()
    address = "/bracelets/{id}?show=players"
    (anns, cys) = (ann.open_tab(address), cy.open_tab(address))
    expect not cys.is_visible("Remove Bo") and not cys.is_visible("Invitation link")
    anns.click("Remove Cy")
    anns.click("Remove them")
    expect becomes_true(5s, () => cys.is_visible("That bracelet is gone, or you don't play it."))

    for button in ["Make Bo the host", "Hand over", "Leave this bracelet", "Leave"] {
      anns.click(button)
    }

    expect anns.address() == "/" and not anns.is_visible("Cousins")

    bos = bo.open_tab(address)
    expect bos.texts(css(".parting :is(h2, button)"))
      == ["Delete the bracelet", "Delete this bracelet"]
    bos.click("Delete this bracelet")
    bos.click("Delete")
    expect bos.address() == "/" and not bos.is_visible("Cousins")
  })
}
