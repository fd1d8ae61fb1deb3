import test_tabs { css, open_tab }
import server/scenarios { anonymous, becomes_true }
import ./account { join_by_form, joined }
import ./sunday_club {
  Club, bears, club_with_kickoffs, jets, lions, march, new_club, pass_deadline, rename,
  scheduled_club, wait_until,
}
import ./main { play }
import ./pools

with scenarios

fn names(club: Club) -> List<Text> {
  club.ann.send(Server.players.list(club.id)).map(player => player.name)
}

test "an invitation lets someone in once, until it's renewed" {
  play(() => {
    (club, di) = (new_club(), joined("Di"))
    code = club.invitation()
    expect di.send(Server.players.list(club.id)) fails e and e.kind is :not_found
    expect anonymous().send(Server.players.invitation(code)) fails e and e.kind is :signed_out
    for _ in 0..2 { expect di.send(Server.players.join(code)) == club.id }
    expect names(club) == ["Ann", "Bo", "Cy", "Di"]

    club.ann.send(Server.players.renew_invitation(club.id))
    expect joined("Ed").send(Server.players.join(code)) fails e and e.kind is :not_found
  })
}

test "only the commissioner sees the invitation, renews it or removes someone else" {
  play(() => {
    club = new_club()
    expect club.bo.send(Server.pools.about(club.id)).invitation is none
    expect club.bo.send(Server.players.renew_invitation(club.id)) fails e and e.kind is :forbidden
    expect club.bo.send(Server.players.remove(club.id, club.id_of("Cy"))) fails e
      and e.kind is :forbidden
    expect club.bo.send(Server.players.list(club.id)).map(it => it.may_remove)
      == [false, true, false]
  })
}

test "someone who left can come back, but someone who was removed can't" {
  play(() => {
    club = new_club()
    code = club.invitation()
    club.bo.send(Server.players.remove(club.id, club.id_of("Bo")))
    expect club.bo.send(Server.pools.about(club.id)) fails e and e.kind is :not_found
    _ = club.bo.send(Server.players.join(code))

    club.ann.send(Server.players.remove(club.id, club.id_of("Cy")))
    expect club.cy.send(Server.players.join(code)) fails e and e.kind is :not_found
    expect club.ann.send(Server.players.remove(club.id, club.id_of("Ann"))) fails e
      and e.message == "The commissioner can't leave their own pool."
    expect names(club) == ["Ann", "Bo"]
  })
}

test "nobody joins or leaves after the first deadline" {
  play(() => {
    club = scheduled_club()
    pass_deadline(1)
    expect joined("Di").send(Server.players.join(club.invitation())) fails e
      and e.message == "The first deadline has passed, so it's too late to join."
    expect each(club.ann, club.bo).send(Server.players.remove(club.id, club.id_of("Bo"))) fails e
      and e.message == "The first deadline has passed, so the players are fixed."
  })
}

test "once a game has locked, nobody leaves and no team is renamed, but a friend can join"
    with test_tabs {
  play(() => {
    club = club_with_kickoffs()
    club.pick(club.bo, 1, bears)
    wait_until(march(5, 12))
    for (name, player) in [("Bo", club.bo), ("Cy", club.cy)] {
      for caller in [player, club.ann] {
        expect caller.send(Server.players.remove(club.id, club.id_of(name))) fails e
          and e.message == "A game has kicked off, so nobody can leave or be removed."
        expect not caller.send(Server.players.list(club.id)).any(it => it.may_remove)
      }
    }

    names_are_fixed = "A game has kicked off, so the teams' names are fixed."
    expect club.ann.send(Server.pools.rename_team(club.id, "Bears", "Cubs")) fails e
      and e.message == names_are_fixed
    expect club.ann.open_tab("/pools/{club.id}/about/settings").is_visible(names_are_fixed)

    di = joined("Di")
    _ = di.send(Server.players.join(club.invitation()))
    expect club.pick(di, 1, lions) fails e
      and e.message == "Bears at Lions has kicked off, so neither team can be picked."
    club.pick(di, 1, jets)
    club.ann.send(Server.pools.delete(club.id))
  })
}

test "a pool is full at 200 players" {
  var db = State {}
  for i in 0..200 {
    expect joining_refusal(db, "club", Moment.epoch()) is none
    db.players.put(("club", "{i}"), Player { joined_at: Moment.epoch() })
  }

  expect joining_refusal(db, "club", Moment.epoch()) == "This pool is full."
}

test "namesakes are numbered by when they joined this pool, and keep their accounts' names" {
  play(() => {
    club = new_club()
    for player in [club.bo, club.cy] { rename(player, "Mike") }
    club.bo.send(Server.players.remove(club.id, club.id_of("Mike")))
    expect names(club) == ["Ann", "Mike"]
    _ = club.bo.send(Server.players.join(club.invitation()))
    season = club.season(club.bo)
    expect season.players[season.me].name == "Mike (2)"
    expect season.players == club.season(club.cy).players
    expect club.bo.send(Server.account.my_name()) == "Mike"
  })
}

// ## Through the page

test "two Mikes are told apart wherever the pool names them" with test_tabs {
  set_time_limit(2m)
  play(() => {
    club = scheduled_club()
    rename(club.cy, "mike")
    rename(club.bo, "Mike")
    tab = club.ann.open_tab("/pools/{club.id}")
    expect tab.texts(css(".fan b")) == ["Ann (you)", "Mike", "mike (2)"]
    tab.click("Teams left")
    expect tab.texts(css("thead th"))[2..] == ["You", "Mike", "mike (2)"]
    tab.click("Pool")
    expect tab.texts(css(".player-name")) == ["Ann", "Mike", "mike (2)"]
    expect tab.is_visible("Remove mike (2)") and tab.texts(css(".list .avatar")) == ["A", "M", "m2"]
    rename(club.ann, "Mike (2)")
    expect becomes_true(
      15s,
      () => tab.texts(css(".player-name")) == ["Mike (2)", "Mike", "mike (3)"],
    )
    tab.close()

    club.play_week(1, [bears, bears, lions], winners: [lions])
    bo = club.bo.open_tab("/pools/{club.id}")
    expect bo.texts(css("h1")) == ["mike (3) is the last fan standing"]
    expect bo.texts(css(".backers small")) == ["Mike (2) and Mike", "mike (3)"]
  })
}

test "a rival's name can't be the same as what marks me out" with test_tabs {
  play(() => {
    club = new_club()
    rename(club.bo, "Ann (you)")
    rename(club.cy, "you")
    tab = club.ann.open_tab("/pools/{club.id}")
    expect tab.texts(css(".fan b")) == ["Ann", "Ann (you)", "you"]
    tab.click("Teams left")
    expect tab.texts(css("thead th"))[2..] == ["Ann", "Ann (you)", "you"]
  })
}

test "a friend with no account follows the commissioner's link and joins" with test_tabs {
  play(() => {
    club = new_club()
    ann = club.ann.open_tab("/pools/{club.id}/about")
    ann.click("Copy link")
    path = "/join/{club.invitation()}"
    expect ann.copied() is some(link) and link.starts_with("http") and link.ends_with(path)

    di = open_tab(path, browser: "Di's phone")
    join_by_form(di, "Di")
    expect di.is_visible("Run by Ann, with 3 players so far.")
    di.click("Join this pool")
    expect di.address() == "/pools/{club.id}"
    expect becomes_true(15s, () => ann.texts(css(".player-name")) == ["Ann", "Bo", "Cy", "Di"])
  })
}

test "after the first deadline, the link turns a stranger away and leads a player to the pool"
    with test_tabs {
  play(() => {
    club = scheduled_club()
    pass_deadline(1)
    path = "/join/{club.invitation()}"
    di = joined("Di").open_tab(path)
    expect di.texts(css(".turf p")) == [
      "Run by Ann, with 3 players so far.",
      "The first deadline has passed, so it's too late to join.",
    ]
    expect di.count(css(".turf :is(button, a)")) == 0

    bo = club.bo.open_tab(path)
    bo.click("You're in. Go to the pool")
    expect bo.address() == "/pools/{club.id}"
  })
}

test "one player leaves, and the commissioner removes another" with test_tabs {
  play(() => {
    club = new_club()
    bo = club.bo.open_tab("/pools/{club.id}/about")
    expect not bo.is_visible("Copy link") and not bo.is_visible("Remove Cy")
    bo.click("Leave")
    bo.click("Leave the pool")
    expect bo.address() == "/" and bo.count(css(".pool-card")) == 0

    ann = club.ann.open_tab("/pools/{club.id}/about")
    ann.click("Remove Cy")
    ann.click("Remove them")
    expect ann.is_visible("1 player")
  })
}
