// Tests that find every route by themselves.
import server/access_test { Customer }
import server/request_search
import server/scenarios
import ./scene { log_in, sign_up, submit, with_server }

with scenarios

fn set_up_member(name: Str) -> Customer {
  (member, spare) = (sign_up(name), log_in(name))
  _ = submit(member, "https://{name}.example/kites")
  Customer { people: [member], leavers: [(spare, spare.new_request("POST", "/logout", ""))] }
}

test "no sequence of requests breaks a rule or causes a panic" (seed: request_search.Seed) {
  request_search.run(with_server, seed, set_up_member)
}
