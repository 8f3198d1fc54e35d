import ./samples { minute, valley }
import ./schedule { RideId }
import ./stamp { Stamp }

fn new_gateway() -> Gateway {
  Gateway { api: web.Client { site: web.site("https://gateway.example") } }
}

fn new_evening() -> Evening {
  Evening.new("e1", Stamp { at: minute(100) }, valley([(300, 1, 0)], []))
}

test "only a 2xx counts as sent, and only a 422 as unreachable" {
  statuses: [u16] = [200, 202, 422, 401, 404, 429, 500]
  var http = web.FakeHttp { replies: statuses.map(status => web.reply(status)) }
  letter = Letter { number: 3, message: :warning(RideId(0)) }
  with Http = edit http {
    expect statuses.map(_ => new_gateway().send(new_evening(), letter).delivery)
      == [:sent, :sent, :unreachable, :unknown, :unknown, :unknown, :unknown]
  }

  expect http.sent.all(call => call.header("idempotency-key") == "e1-3")
}

test "a reply that can't be read keeps its place among the others" {
  body = `{"replies":[{"driver":"D0","offer":1},null,{"driver":"D0","offer":1,"accept":[]}]}`
  with Http = web.FakeHttp { replies: [web.reply(200, body)] } {
    expect new_gateway().read_replies(new_evening()) == Page {
      replies: [none, none, Reply { driver: "D0", offer: 1, accept: [] }],
      has_more: false,
    }
  }
}

const acceptance = `{"driver":"D0","offer":1,"accept":["R0"]}`
const accepted = Reply { driver: "D0", offer: 1, accept: ["R0"] }

fn read_page_of(replies: [List<u8>]) -> Page {
  body = concat([`{"replies":[`, replies.join(","), "]}"])
  with Http = web.FakeHttp { replies: [:response(web.Response { status: 200, body })] } {
    new_gateway().read_replies(new_evening())
  }
}

test "a name in Latin-1 doesn't block the reply behind it" {
  latin_1 = concat([`{"driver":"Jos`, [0xe9], `","offer":2,"accept":[]}`])
  page = read_page_of([latin_1, copy acceptance.bytes])
  expect page.replies.size == 2 and page.replies[1] == accepted
}

// The gateway passes on what a phone sent, and may only escape what JSON's syntax needs it to.
fn quoted(bytes: [u8]) -> List<u8> {
  escaped = bytes.map(byte => {
    if byte < ' ' or byte is '"' | '\\' { concat(["\\u{Int(byte).hex(4)}"]) } else { [byte] }
  })

  concat([`"`, escaped.join(""), `"`])
}

test "whatever bytes a reply holds, those around it are read" (bytes: List<u8>) {
  odd = each(
    quoted(bytes),
    concat([`{"driver":`, quoted(bytes), `,"offer":2,"accept":[]}`]),
    concat([`{"driver":"D1","offer":2,"accept":[`, quoted(bytes), "]}"]),
    concat([`{`, quoted(bytes), ":0}"]),
  )
  page = read_page_of([copy acceptance.bytes, odd, copy acceptance.bytes])
  expect page.replies.size == 3 and page.replies[0] == accepted and page.replies[2] == accepted
}

test "an acceptance counts whatever bytes are in a field that isn't read" (bytes: List<u8>) {
  reply = concat([`{"note":`, quoted(bytes), ",", acceptance[1..]])
  expect read_page_of([reply]).replies == [accepted]
}
