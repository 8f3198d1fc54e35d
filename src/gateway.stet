// The service that carries messages to phones, and keeps the drivers' replies. GATEWAY.md has its
// API.
import json { Json, RawJson }
import web
import ./evening { Evening }
import ./offers { Reply }
import ./outbox { Delivery, Letter }
import ./wording

pub type Gateway { api: web.Client }

// A reply is none if it can't be read. `has_more` says that others are already waiting.
pub data Page { replies: List<Reply?>, has_more: Bool }

// `is_shut_out` means that no connection could be made or the token was refused, so no other call
// would get through either.
pub data ReadFailure { problem: Text, is_shut_out: Bool }

// `problem` says why a letter's delivery is unknown. `ended_at` is when this call ended, which may
// be seconds before the others of its turn.
pub data Attempt { delivery: Delivery, ended_at: Moment, problem: Text? = none }

// Each reply is decoded by itself, so that a bad one can't block those behind it.
data RawPage is Json { replies: List<RawJson>, has_more: Bool = false }

// A call is tried once, since the caller has other work to do before it tries again.
pub fn from_settings() -> Gateway {
  api = web.from_env(url: "GATEWAY_URL", bearer: "GATEWAY_TOKEN")
  Gateway { api: web.Client { ..api, timeout: 5s } }
}

pub fn Gateway.send(self, evening: Evening, letter: Letter) -> Attempt {
  // Every call carries its letter's key.
  claim before web.Client.send(_, _, request) {
    request.headers is [(name, value)]
      and name == "idempotency-key"
      and value == evening.idempotency_key(letter)
  }

  // A letter is only settled by the gateway's own answer.
  claim result.delivery is :unknown or any web.Client.send(_, _, _) returned answer {
    answer.status() is some(status)
      and if result.delivery is :sent { 200 <= status <= 299 } else { status == 422 }
  }

  body = json.encode(wording.envelope(evening.board.schedule, evening.cutoff, letter.message))
  key = evening.idempotency_key(letter)
  call = web.Request { method: "POST", headers: [("idempotency-key", key)], body: :json(body) }
  result = @api.send("/evenings/{evening.id}/messages", call)
  ended_at = Clock.now()
  match result.status() {
    some(200..=299) => Attempt { delivery: :sent, ended_at }

    // Any other refusal may be a wrong address or token, which the operator can mend.
    some(422) => Attempt { delivery: :unreachable, ended_at }
    else => Attempt { delivery: :unknown, ended_at, problem: result.describe() }
  }
}

// Returns the next replies that the evening hasn't heard.
pub fn Gateway.read_replies(self, evening: Evening) -> Page {
  call = web.Request { decompress: true }
  result = @api.send("/evenings/{evening.id}/replies?after={evening.replies_read}", call)
  is_shut_out = result is :not_sent(_) or result.status() is some(401 | 403)
  parse_page(result.require_success(call)) catch e {
    fail ReadFailure { problem: e.operator_message(), is_shut_out }
  }
}

fn parse_page(take response: web.Response) -> Page {
  // Bytes that aren't UTF-8 would spoil the whole page, and every later try at it.
  body = response.body.utf8_lossy().into_bytes()
  page = web.Response { ..response, body }.parse_json<RawPage>()
  Page {
    replies: page.replies.map(raw => json.try_decode<Reply>(raw.text())),
    has_more: page.has_more,
  }
}
