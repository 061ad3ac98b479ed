// What is sent for an address that has no route.
import server/scenarios { anonymous }
import ../helpers/archivists { archivist }
import ../helpers/setups { with_folders }
import ../main { with_server }

with scenarios

fn expect_not_found_page(path: Str) {
  reply = anonymous().get(path)
  expect reply.status() == 404 and reply.header("content-type").starts_with("text/html")
  expect reply.body == anonymous().get("/aids/nope").body
}

test "a mistyped address gets the Not found page, but staff's get JSON" {
  with_folders([], () => {
    for path in ["/aids/reed/", "/aids", "/aids/reed/containers", "/nope"] {
      expect_not_found_page(path)
    }

    reply = archivist().get("/staff/nope")
    expect reply.status() == 404 and reply.text_at("error") == "no_route"
  })
}

test "a HEAD gets the Not found page's headers, but a write or too long a path gets JSON" {
  with_server(() => {
    head = anonymous().call("HEAD", "/nope", "")
    expect head.status() == 404 and head.header("content-type").starts_with("text/html")
    expect head.body == ""

    (post, too_long) = (anonymous().post("/nope", ""), anonymous().get("/" + "a".repeat(5_000)))
    expect post.status() == 404 and post.text_at("error") == "no_route"
    expect too_long.status() == 414
    for reply in [post, too_long] {
      expect reply.header("content-type").starts_with("application/json")
    }
  })
}

// An address is made of up to three of these. Some can't be decoded, or can be read in two ways.
const address_parts: List<Text> = [
  "aids", "reed", "staff", "staffroom", "Staff", "healthz", "containers.csv", "caf%C3%A9", "a%2Fb",
  "..", "a;b", "%00", "%ff", "100%",
]

type AddressPart = Int where 0 <= it < 14

type Address = List<AddressPart> where 1 <= it.size <= 3

test "any unknown address gets the Not found page, unless it's under /staff" (
  addresses: List<Address>,
  ends_in_slash: Bool,
) {
  with_folders([], () => {
    for address in addresses {
      parts = address.map(at => address_parts[at])
      path = "/" + parts.join("/") + if ends_in_slash { "/" } else { "" }
      if parts[0] == "staff" {
        expect anonymous().get(path).header("content-type").starts_with("application/json")
      } else if path is not "/healthz" | "/aids/reed" | "/aids/reed/containers.csv" {
        expect_not_found_page(path)
        expect_not_found_page("{path}?from=/staff/")
      }
    }
  })
}
