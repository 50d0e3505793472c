// Starts and stops the built server for the scripts in test/, and logs in to it.
import exec
import json { Json }
import settings
import web

// Every account in these scripts has this one.
const password: Literal = "a long password"

data Session is Json { token: Text }

// Returns once the server listens. If `head` is given, the settings name that account as the head.
pub fn start(head: Literal? = none) -> exec.Child {
  program = settings.program("PROGRAM") else panic("PROGRAM isn't set")
  var options = exec.Start { output: :pipe, error: :inherit, overrides: exec.any_environment() }
  if head is some(name) {
    options.settings = [
      exec.EnvVar { name: "ADMIN_NAME", value: "{name}" },
      exec.EnvVar { name: "ADMIN_PASSWORD", value: "{password}" },
    ]
  }

  :started(process) = exec.start(program, options) else panic("the server didn't start")
  if Exec.stream(process, :output)?.next() is none { panic("the server didn't start") }
  process
}

pub fn stop(process: exec.Child) {
  if exec.stop(process, :term, 10s) is not :exited(0) { panic("the server didn't stop cleanly") }
}

pub fn kill(process: exec.Child) { _ = exec.stop(process, :kill, 0s) }

pub fn log_in(name: Str) -> web.Client {
  url = settings.url("URL") else panic("URL isn't set")
  var client = web.Client { site: web.site(url) }
  login = json.object().put("name", name).put("password", password).finish()
  client.auth = web.bearer_from_secret(client.post_json<Session>("/login", login).token, url)
  client
}

// Adds a crew's account, and logs in to it.
pub fn hire_crew(head: web.Client, name: Str) -> web.Client {
  person = json.object().put("name", name).put("password", password).put("role", "crew")
  _ = head.post_json<json.RawJson>("/people", person.finish())
  log_in(name)
}
