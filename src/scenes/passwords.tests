// Changing a password.
import tasks
import server/scenarios { anonymous, as_user, checkpoint, count_writes_containing, kill, start }
import ./choir {
  add_piece, ask_and_get, change_password, join, log_in, put_part, renew, sign_up, try_password,
  volunteer, with_server,
}

with scenarios

test "a new password ends the old one and every earlier token, and changes nothing else" {
  with_server(() => {
    (director, ann) = (log_in("director"), volunteer("ann", "C3", "C6"))
    (ann_elsewhere, bob) = (log_in("ann"), volunteer("bob", "C3", "C6"))
    _ = put_part(director, add_piece(director, "Hymn"), "alto", "C4:1:a")
    _ = ask_and_get(ann, "C4:1:a")
    hers = ["/me/offer", "/passages"].map(path => ann.get(path).body)
    everyone = director.get("/singers").body
    (new_ann, new_director) = (renew(ann, "ann"), renew(director, "director"))

    // The server starts again with the director's first password in its settings.
    if each(false, true) {
      kill()
      start([])
    }

    for earlier in [ann, ann_elsewhere, director] { expect earlier.get("/pieces").status() == 401 }
    for name in ["ann", "director"] {
      expect try_password(name, "{name} password").status() == 401
      expect try_password(name, "a fresh secret").status() == 200
    }

    expect ["/me/offer", "/passages"].map(path => new_ann.get(path).body) == hers
    expect new_director.get("/singers").body == everyone and new_ann.get("/singers").status() == 403
    expect bob.get("/me/offer").status() == 200
    _ = add_piece(new_director, "Psalm")
  })
}

test "changing a password takes the old one, even just after logging in, and a good new one" {
  with_server(() => {
    ann = sign_up("ann")
    wrong = change_password(ann, "a wrong guess", "a fresh secret")
    expect wrong.status() == 403 and wrong.text_at("error") == "bad_password"
    expect ann.put("/me/password", `{"new_password":"a fresh secret"}`).status() == 400
    short = change_password(ann, "ann password", "short")
    expect short.status() == 400 and short.text_at("error") == "bad_password"
    expect change_password(anonymous(), "ann password", "a fresh secret").status() == 401

    expect ann.get("/pieces").status() == 200
      and try_password("ann", "ann password").status() == 200
    expect try_password("ann", "a fresh secret").status() == 401
  })
}

// Names, with passwords that are too short, too long, too common, the name itself or nearly so.
const doubtful_passwords: List<(Text, Text)> = [
  ("ann", ""),
  ("ann", "short"),
  ("ann", "a".repeat(4_097)),
  ("ann", "password"),
  ("ann", "ann"),
  ("annabelle", "annabelle"),
  ("Ann Straße", "Ann Straße"),
  ("Ann Straße", " ANN STRASSE\t"),
  ("Ann Straße", "Ann  Straße"),
  ("Éloïse Roy", "e\u{301}loi\u{308}se roy"),
  ("Éloïse Roy", "\u{a0}Éloïse Roy"),
  ("Éloïse Roy", "Eloise Roy"),
]

test "a new password is refused just when and as it would be on joining" {
  (name, password) = doubtful_passwords[each(0..doubtful_passwords.size)]
  with_server(() => {
    on_joining = join(name, password)
    if on_joining.status() == 201 {
      expect change_password(as_user("ann").with_login(on_joining), password, password).status()
        == 200
    } else {
      ann = as_user("ann").with_login(join(name, "ann password"))
      refusal = change_password(ann, "ann password", password)
      expect refusal.status() == 400 and refusal.body == on_joining.body
      expect ann.get("/pieces").status() == 200
    }
  })
}

test "neither password is logged or saved as it was typed" {
  with_server(() => {
    (ann, since) = (sign_up("ann").with_header("idempotency-key", "a"), checkpoint())
    expect change_password(ann, "a wrong guess", "a fresh secret").status() == 403
    _ = renew(ann, "ann")
    for password in ["ann password", "a fresh secret"] {
      expect since.places_reached(password) == [] and count_writes_containing(password) == 0
    }
  })
}

test "someone who logs in with a password as it's changed is left with no token that works" {
  with_server(() => {
    ann = sign_up("ann")
    (new_ann, login) = simulate(only: [], () => {
      tasks.all(() => renew(ann, "ann"), () => try_password("ann", "ann password"))
    })

    expect new_ann.get("/pieces").status() == 200
    expect login.status() == 401
      or as_user("thief").with_login(login).get("/pieces").status() == 401
  })
}

test "of two changes of one password at once, just one works" {
  with_server(() => {
    attempts = [(sign_up("ann"), "her own choice"), (log_in("ann"), "a thief's choice")]
    replies = simulate(only: [], () => {
      tasks.map(attempts, ((member, password)) => change_password(member, "ann password", password))
    })

    expect replies.count(reply => reply.status() == 200) == 1
    for at, (member, password) in attempts {
      expect member.get("/pieces").status() == 401
      expect (try_password("ann", password).status() == 200) == (replies[at].status() == 200)
    }
  })
}

test "repeating a request with its key doesn't bring an old password or token back" {
  with_server(() => {
    _ = sign_up("ann")
    stranger = anonymous().with_header("idempotency-key", "login")
    login = `{"name":"ann","password":"ann password"}`
    ann = as_user("ann")
      .with_login(stranger.post("/login", login))
      .with_header("idempotency-key", "a")
    _ = renew(ann, "ann")
    expect stranger.post("/login", login).status() == 401
    expect change_password(ann, "ann password", "a fresh secret").status() == 401
  })
}

test "whatever fails, a password and its tokens end together, and one password works" {
  with_server(() => {
    ann = sign_up("ann")
    reply = simulate(() => change_password(ann, "ann password", "a fresh secret"))

    is_changed = try_password("ann", "a fresh secret").status() == 200
    if reply.end is :status(200) { expect is_changed }
    earlier = if is_changed { 401 } else { 200 }
    expect try_password("ann", "ann password").status() == earlier
    expect ann.get("/pieces").status() == earlier
  })
}

test "a new password is checked before the old one, and may be the same as it" {
  with_server(() => {
    ann = sign_up("ann")
    both_wrong = change_password(ann, "a wrong guess", "short")
    expect both_wrong.status() == 400 and both_wrong.text_at("error") == "bad_password"

    same = change_password(ann, "ann password", "ann password")
    expect same.status() == 200 and ann.get("/pieces").status() == 401
    expect as_user("ann").with_login(same).get("/pieces").status() == 200
    expect try_password("ann", "ann password").status() == 200
  })
}
