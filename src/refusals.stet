// The library's usual order of refusals, with one change. The library gives 503 if a request has
// waited over 3 s, as for its body, and its token has ended meanwhile. This makes that 401 too.
import server/http
import ./tokens { Credential }

pub data Refusals {}

pub Refusals is http.Order<Credential> {
  fn answer(
    self,
    edit arrived: http.Arrived<Credential>,
    steps: http.OrderSteps<Credential>,
  ) -> http.Response {
    // If this fails, the usual order refuses the request in its turn.
    caller = arrived.caller() catch _ { none }
    http.UsualOrder {}.answer(edit arrived, steps) catch e {
      if e.cause is :not_started and caller is some(credential) and tokens.has_ended(credential) {
        fail tokens.token_ended()
      }

      fail e
    }
  }
}
