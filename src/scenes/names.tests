// Which names can be joined under, and that each is given out only once.
import tasks
import server/scenarios { day, kill, power_loss, start, wait }
import ../main { with_earlier_accounts, with_server }
import ../samples { flat }
import ./steps { invite, log_in, open_tender, password_of, post_join, post_login, seal, sign_up }

fn expect_bad_name(name: Str) {
  for refused in [post_join(name), post_join(name, as_form: true)] {
    expect refused.status() == 400 and refused.text_at("error") == "bad_name"
  }
}

test "nobody joins under a name that contains an @, whether or not it's taken" with scenarios {
  with_earlier_accounts(["noc@south.example"], () => {
    for name in ["noc@north.example", "@north", "north@", "noc@south.example"] {
      expect_bad_name(name)
    }

    expect post_join("north.example").status() == 200
    ann = sign_up("ann")
    expect invite(ann, open_tender(ann), "north.example").status() == 201
  })
}

test "nobody joins under a name that has letters outside ASCII, or two spaces in a row"
    with scenarios {
  with_server(() => {
    _ = sign_up("cdn")
    for name in ["\u{441}dn", "\u{ff43}dn", "Télécom", "A  B"] { expect_bad_name(name) }
    for name in ["A B", "A&B Transit", "n0rth"] { expect post_join(name).status() == 200 }
    taken = post_join("CDN")
    expect taken.status() == 409 and taken.text_at("error") == "taken"
  })
}

// Whatever the library does to a name, this looks at the one that others will be shown.
test "every new account's name is words of visible ASCII, with one space between them" (
  drawn: [Char; 8],
) with scenarios {
  with_server(() => {
    for i, odd in copy drawn[..] + [' ', '\t', '\u{7f}', '\u{a0}', '\u{200d}', '\u{212a}'] {
      for name in ["{odd}a{i}", "b{odd}{i}", "c {odd}{i}", "d{i}{odd}"] {
        joined = post_join(name)
        if joined.status() == 400 { continue }
        for word in joined.text_at("name").split(' ') {
          expect not word.is_empty() and word.bytes.all(byte => byte is '!'..='~')
        }
      }
    }
  })
}

test "an older account with an @, an accent or two spaces still works, and nobody joins as it"
    with scenarios {
  // A name that looks like an address can't be invited (see NOTES.md).
  (name, can_bid) =
    each(("@north", true), ("noc@north.example", false), ("Télécom", true), ("A  B", true))
  with_earlier_accounts([name], () => {
    expect_bad_name(name)
    (ann, holder) = (sign_up("ann"), log_in(name))
    expect invite(holder, open_tender(holder), "ann").status() == 201

    path = open_tender(ann)
    expect invite(ann, path, name).status() == if can_bid { 201 } else { 400 }
    expect seal(holder, path, flat(1000, 2)).status() == if can_bid { 204 } else { 404 }
    expect holder.delete("/me").status() == 204
    expect_bad_name(name)
  })
}

test "a departed name is still taken, even if the server stops at once" with scenarios {
  with_server(() => {
    north = sign_up("north")
    taken = post_join("north")
    expect taken.status() == 409 and taken.text_at("error") == "taken"
    expect north.delete("/me").status() == 204
    kill()
    start([])
    for name in ["north", "NORTH"] {
      refused = post_join(name)
      expect refused.status() == 409 and refused.body == taken.body
    }

    expect post_join("north2").status() == 200
  })
}

test "a departed name is taken in any case of any script, but ß isn't ss" with scenarios {
  with_earlier_accounts(["Éclair", "Straße"], () => {
    for name in ["Éclair", "Straße"] { expect log_in(name).delete("/me").status() == 204 }

    // Today's would refuse these spellings whether or not they're taken.
    start(["RELEASE=earlier"])
    for name in ["éCLAIR", "STRAßE"] {
      refused = post_join(name)
      expect refused.status() == 409 and refused.text_at("error") == "taken"
    }

    expect post_join("Strasse").status() == 200
  })
}

test "logging in under a departed name, or inviting it, is refused as for an unknown one"
    with scenarios {
  name = each("north", "noc@north.example")
  with_earlier_accounts([name], () => {
    ann = sign_up("ann")
    path = open_tender(ann)
    north = log_in(name)

    // A living account can't be invited by a name that looks like an address (see NOTES.md).
    if name == "north" { expect invite(ann, path, name).status() == 201 }
    expect north.delete("/me").status() == 204
    if each(false, true) {
      kill()
      start([])
    }

    for password in [password_of(name), ""] {
      (departed, unknown) = (post_login(name, password), post_login("nobody", password))
      expect departed.status() == 401 and departed.text_at("error") == "bad_password"
      expect departed.body == unknown.body
    }

    refused = invite(ann, path, name)
    expect refused.status() == 400 and refused.body == invite(ann, path, "nobody").body
  })
}

// Whether these are one name is the library's choice, and no function in `unicode` agrees with it.
const near_spellings: List<List<Text>> = [
  ["Éclair", "éCLAIR", "E\u{301}clair", "eclair"],
  ["Straße", "STRAẞE", "Strasse", "ſtraße"],
  ["kilo", "KILO", "\u{212a}ilo", "ｋilo"],
  ["ipek", "İpek", "i\u{307}pek", "ıpek"],
  ["ΟΔΟΣ", "οδος", "οδοσ", "OΔOΣ"],
  ["ᾳ", "ᾼ", "α\u{345}", "αι"],
  ["می\u{200c}خواهم", "میخواهم", "می خواهم"],
  ["a b", "a  b", "a b ", "ab"],
  ["noc@north.example", "NOC@North.Example", "noc@north.example."],
]

// The names that begin with 1 show what happens while the account lives.
test "leaving changes nothing about which spellings can be joined under" with scenarios {
  spellings = each(near_spellings)
  held = each(spellings.filter(it => not it.ends_with(" ")))
  with_earlier_accounts(["1{held}", "2{held}"], () => {
    expect log_in("2{held}").delete("/me").status() == 204
    if each(false, true) {
      wait(2 * day)  // By now the store has erased what was removed.
      power_loss()
      start([])
    }

    // Only the earlier release asks whether a spelling outside ASCII is taken.
    for is_earlier in [false, true] {
      if is_earlier { start(["RELEASE=earlier"]) }
      for spelling in spellings {
        (living, departed) = (post_join("1{spelling}"), post_join("2{spelling}"))
        expect departed.status() == living.status()
        if living.status() != 200 { expect departed.body == living.body }
      }
    }
  })
}

test "whatever fails as an account is deleted, nobody else gets its name" with scenarios {
  with_server(() => {
    north = sign_up("north")
    reply = simulate(() => north.delete("/me"))
    expect post_join("north").status() == 409
    if reply.end is :status(204) { expect north.get("/tenders").status() == 401 }
  })
}

test "strangers who race an account's deletion don't get its name" with scenarios {
  with_server(() => {
    north = sign_up("north")
    statuses = simulate(only: [], () => {
      tasks.map_index(4, i => {
        if i == 0 { return north.delete("/me").status() }
        wait(Duration.from_ms(4 * (i - 1)))
        post_join("north").status()
      })
    })

    expect statuses == [204, 409, 409, 409]
  })
}
