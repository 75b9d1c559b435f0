// Starts the built server for a script, and signs its clients in.
import exec
import json { Json }
import settings
import web

// Starts the server, and waits until it says that it's ready.
pub fn start() -> exec.Child {
  path = settings.program("PROGRAM") else panic("PROGRAM isn't set")
  options = exec.Start { output: :pipe, overrides: exec.any_environment() }
  :started(server) = exec.start(path, options) else panic("the server didn't start")
  if Exec.stream(server, :output)?.next() is none { panic("the server didn't start") }
  server
}

data Login is Json { name: Text, password: Text }

// `route` is /join or /login.
pub fn sign_in(route: Url, name: Str, password: Str) -> web.Client {
  url = settings.url("URL") else panic("URL isn't set")
  guest = web.Client { site: web.site(url) }
  reply = guest.post_json<json.Tree>(route, json.encode(Login { name, password }))
  web.Client { ..guest, auth: web.bearer_from_secret(Text(reply.at("token").text()), url) }
}
