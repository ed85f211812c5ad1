// Keeps one account from holding all of the database's connections, whichever routes it calls.
import error
import server/http
import server/slots

// This is fewer than the 4 connections that exports share, out of the usual 16.
const max_running = 3

// This leaves a request a third of its 30 s to run in.
const max_wait = 20s

// Runs the route once its caller's account has a turn free, and so before it begins a transaction.
// `max_body` is the most that any route takes.
pub fn run_in_turn(
  edit arrived: http.Arrived<Text>,
  steps: http.OrderSteps<Text>,
  route: http.Match,
  max_body: Size,
) -> http.Response {
  // Someone who has stolen a token mustn't be able to stop its owner from ending it.
  if arrived.request().path is "/logout" | "/password" { return arrived.run(steps, route) }

  account = arrived.caller() else return arrived.run(steps, route)

  // Only a request that has arrived whole takes a turn. Otherwise a slow sender could keep it for
  // good, even after their session had ended. The library shares out the memory for bodies. One
  // that's too large is left for the route to refuse, once it has checked who's calling.
  arrived.read_body(steps, max_body) catch error.Error { status: 413, .. } {}
  slots.run_when_free(account, () => max_running, max_wait, () => arrived.run(steps, route))
    else fail error.with_retry_after(
      error.new(429, "Too many of your requests are still running.", code: "busy"),
      5s,
    )
}
