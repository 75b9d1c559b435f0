// Signing up and logging in.
import json
import server/scenarios { Reply, anonymous, as_user }
import ../main { with_server }
import ./intake { crash_and_restart, post_password, set_up_intake, sign_up }

with scenarios

// Unlike `sign_up`, this sends JSON, and may be refused.
fn try_joining(name: Str) -> Reply {
  anonymous()
    .post("/join", json.object().put("name", name).put("password", "a long password").finish())
}

test "an email address isn't taken as a name, since its owner could never be seated" {
  with_server(() => {
    refusal = try_joining("ann@fire.example")
    expect refusal.status() == 400 and refusal.text_at("error") == "bad_name"
  })
}

test "whoever can sign up can be seated, under the name that they typed" {
  with_server(() => {
    intake = set_up_intake()
    punctuation =
      List.filled_by(95, i => "{Char(u8(32 + i))}").filter(text => not text[0].is_letter())

    // None of these is like a name that the intake has taken.
    for odd in punctuation + ["é", "e\u{301}", "İ", "ß", "消", "\u{a0}"] {
      for name in ["{odd}eve", "d{odd}an", "cat{odd}"] {
        joined = try_joining(name)
        if joined.status() is 400 | 409 { continue }
        seated = intake.post_seat(name)
        expect seated.status() == 200 and seated.text_at("id") == joined.text_at("id")
      }
    }

    // Refusing every odd name isn't the answer.
    expect try_joining("Zoë O'Neil-Lee").status() == 200
  })
}

test "logging out ends just that session, even after a restart" {
  with_server(() => {
    first = sign_up("ann")
    expect post_password("/login", "ann", "wrong+password").status() == 401
    second = as_user("ann").with_login(post_password("/login", "ann", "ann+password"))
    expect second.get("/assignments").status() == 200

    expect second.post("/logout", "").status() == 204
    expect [first, second].map(ann => ann.get("/assignments").status()) == [200, 401]
    crash_and_restart()
    expect [first, second].map(ann => ann.get("/assignments").status()) == [200, 401]
  })
}
