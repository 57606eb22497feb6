// Accounts, and the tokens that the office hands out and ends.
import json
import sql
import tasks
import server/scenarios { Reply, TestClient, anonymous }
import ./helpers {
  TokenLoss, add_person, at_once, booklet, came_through, conflict, english, finish, give_token,
  held_up, listed_accounts, lose_token, new_token, office, place, programs, ship, shipment_of,
  statuses, with_order, with_server, with_token,
}

with helpers

// ## Handing out and ending tokens

test "the office adds an account, which needs a name and a known role" {
  with_server(() => {
    expect anonymous().post("/accounts", `{"name":"ann","role":"customer"}`).status() == 401
    expect office().post("/accounts", `{"name":" ","role":"customer"}`).status() == 400
    expect office().post("/accounts", `{"name":"ann","role":"dean"}`).status() == 400
    expect office().post("/accounts", `{"name":"ann","role":"customer"}`).int_at("id") == 2
  })
}

test "only the office hands out tokens, and a new token ends the last one" {
  with_server(() => {
    (ann, otto) = (add_person("ann", "customer"), add_person("otto", "operator"))
    for person in [ann, otto] {
      expect person.post("/accounts", `{"name":"x","role":"office"}`).status() == 403
      expect person.post("/accounts/1/token", "").status() == 403
    }

    expect add_person("olga", "office").post("/accounts/2/token", "").status() == 201
    expect ann.post("/accounts/1/token", "").status() == 401
    expect office().post("/accounts/99/token", "").status() == 404
  })
}

test "the first account's token is a setting, so the office can't give it another" {
  with_server(() => {
    for person in [office(), add_person("olga", "office")] {
      reply = person.post("/accounts/1/token", "")
      expect reply.status() == 409 and reply.text_at("code") == "token_is_a_setting"
    }
  })
}

// Runs a scene in which Desk (account 2) has added Registrar (3) and Press (4), and has given
// Registrar a token.
fn with_desk_and_registrar(scene: fn(TestClient, TestClient)) {
  with_server(() => {
    desk = add_person("Desk", "office")
    expect desk.post("/accounts", `{"name":"Registrar","role":"customer"}`).int_at("id") == 3
    expect desk.post("/accounts", `{"name":"Press","role":"operator"}`).int_at("id") == 4
    scene(desk, with_token("Registrar", desk.post("/accounts/3/token", "").text_at("token")))
  })
}

test "the office sees who can sign in, and who asked for each current token" {
  with_desk_and_registrar((desk, registrar) => {
    expect desk.get("/accounts").json_at("items")
      == `[{"id":1,"name":"admin","role":"office","has_token":true},`
        + `{"id":2,"name":"Desk","role":"office","has_token":true,"token_issued_by":1,`
        + `"token_came_through":[1]},`
        + `{"id":3,"name":"Registrar","role":"customer","has_token":true,"token_issued_by":2,`
        + `"token_came_through":[1,2]},`
        + `{"id":4,"name":"Press","role":"operator","has_token":false}]`
    for person in [registrar, new_token(4)] { expect person.get("/accounts").status() == 403 }

    _ = new_token(3)
    expect desk.get("/accounts").int_at("items.2.token_issued_by") == 1
  })
}

test "an ended token is shut out, its orders go on, and a new one lets the account back in" {
  with_desk_and_registrar((desk, registrar) => {
    for person in [registrar, new_token(4)] {
      expect person.delete("/accounts/3/token").status() == 403
    }

    _ = office().post("/products", booklet)
    expect place(registrar, english).status() == 201
    for _ in 0..2 { expect office().delete("/accounts/3/token").status() == 204 }
    expect registrar.get("/orders/1").status() == 401
    expect desk.get("/accounts").json_at("items.2")
      == `{"id":3,"name":"Registrar","role":"customer","has_token":false}`
    expect office().get("/batches").int_at("items.0.order_id") == 1

    expect new_token(3).get("/orders/1").status() == 200
    expect desk.get("/accounts").int_at("items.2.token_issued_by") == 1
    expect registrar.get("/orders/1").status() == 401
    expect conflict(office().delete("/accounts/1/token")) == "token_is_a_setting"
    expect office().delete("/accounts/99/token").status() == 404
  })
}

test "the tokens that someone handed out can still be found once their own has ended" {
  with_desk_and_registrar((desk, registrar) => {
    expect desk.delete("/accounts/2/token").status() == 204
    expect desk.get("/accounts").status() == 401 and registrar.get("/orders").status() == 200
    expect office().get("/accounts").int_at("items.2.token_issued_by") == 2
  })
}

// ## Who a token came through

// Runs a scene in which accounts 2 to 5 are in the office, and have no tokens.
fn with_clerks(scene: fn()) {
  with_server(() => {
    for id in 2..=5 {
      expect office().post("/accounts", `{"name":"clerk","role":"office"}`).int_at("id") == id
    }

    scene()
  })
}

test "a token that replaces itself still shows who it came through" {
  with_clerks(() => {
    second = give_token(office(), 2)
    expect came_through(2) == [1]
    var third = give_token(second, 3)
    expect came_through(3) == [1, 2]
    third = give_token(third, 3)
    expect came_through(3) == [1, 2, 3] and listed_accounts()[2].token_issued_by == 3
    fourth = give_token(third, 4)
    expect came_through(4) == [1, 2, 3]
    _ = give_token(fourth, 3)
    expect came_through(3) == [1, 2, 3, 4]

    expect office().delete("/accounts/2/token").status() == 204
    expect came_through(1) is none and came_through(2) is none
    expect came_through(3) == [1, 2, 3, 4] and came_through(4) == [1, 2, 3]
    _ = give_token(office(), 3)
    expect came_through(3) == [1] and came_through(4) == [1, 2, 3]
  })
}

type Clerk = Int where 2 <= it <= 5
type Pick = Int where 0 <= it <= 11

// `by` chooses among those who have a token, newest first, so that tokens are passed on many times.
data TokenStep { by: Pick, account: Clerk, also_ends: Clerk? }
type TokenSteps = List<TokenStep> where 8 <= it.size <= 16

// `asked_with` is the place in the history of the token that was sent to get this one.
data PastToken { account: Int, client: TestClient, asked_with: Int?, is_current: Bool = true }

// Whose tokens led to this one, going back a step at a time.
fn traced_back(token: PastToken, history: [PastToken]) -> List<Int> {
  at = token.asked_with else return []
  traced_back(history[at], history) + [history[at].account]
}

test "however tokens are passed on, each names just the accounts that it came through" (
  steps: TokenSteps,
) {
  with_clerks(() => {
    var history: List<PastToken> = [PastToken { account: 1, client: office(), asked_with: none }]
    for step in steps {
      current = List.filled_by(history.size, at => at).filter(at => history[at].is_current)
      giver = current.reversed()[step.by % current.size]
      client = give_token(history[giver].client, step.account)
      for edit token in history {
        if token.account == step.account { token.is_current = false }
      }

      history.push(PastToken { account: step.account, client, asked_with: giver })
      if step.also_ends is some(account) {
        lose_token(:ended, account)
        for edit token in history {
          if token.account == account { token.is_current = false }
        }
      }

      for listed in listed_accounts() {
        givers = history
          .filter(token => token.is_current and token.account == listed.id)
          .flat_map(token => traced_back(token, history))
        expected: List<Int>? = if givers.is_empty() { none } else { Set.of(givers).keys().sorted() }
        expect listed.token_came_through == expected and listed.token_issued_by == givers.last()
      }
    }
  })
}

// ## A token that goes while its request is on the way

// The account begins a request, and only ends its body once it has lost its token.
fn send_as_token_is(loss: TokenLoss, account: Int, method: Str, path: Str, body: Str) -> Reply {
  slow = new_token(account).with_slow_body(2s)
  (reply, _) = tasks.all(
    () => slow.call(method, path, body),
    () => {
      _ = tasks.sleep(1s)
      lose_token(loss, account)
    },
  )

  reply
}

test "a stolen token can't get itself a new one by holding a request open while it's replaced or ended" {
  loss = each(TokenLoss.all)
  with_server(() => {
    _ = add_person("olga", "office")
    expect send_as_token_is(loss, 2, "POST", "/accounts/2/token", `{}`).status() == 401
  })
}

test "no route saves anything for a token that was replaced or ended while its request was on the way" {
  loss = each(TokenLoss.all)
  with_order(programs, (ann, otto) => {
    _ = add_person("olga", "office")
    for batch in [1, 2] { _ = finish(otto, batch, 200) }
    (customer, operator, clerk) = (2, 3, 4)
    order = json.encode(programs)
    everything = shipment_of([(1, 105), (2, 20), (3, 52)])
    for (account, method, path, body, status) in [
      (customer, "POST", "/orders", order[..], 201),
      (clerk, "DELETE", "/versions/4", `{}`, 204),
      (clerk, "DELETE", "/orders/2", `{}`, 204),
      (customer, "POST", "/orders", order[..], 201),
      (operator, "PUT", "/batches/5/printed", `{"good":9}`, 200),
      (operator, "DELETE", "/batches/5/printed", `{}`, 200),
      (operator, "PUT", "/batches/5/printed", `{"good":9}`, 200),
      (operator, "PUT", "/batches/5/bound", `{"good":9}`, 200),
      (clerk, "PUT", "/batches/5/correction", `{"printed":8,"bound":8}`, 200),
      (clerk, "PUT", "/orders/1/tolerance", `{"over_percent":5,"under_percent":5}`, 200),
      (operator, "POST", "/orders/1/shipments", everything[..], 201),
      (clerk, "POST", "/orders/1/invoice", `{}`, 201),
      (clerk, "PUT", "/shipments/1", `{"lines":[{"delivery_id":2,"copies":1}]}`, 200),
      (clerk, "DELETE", "/shipments/1", `{}`, 204),
      (clerk, "POST", "/products", booklet, 201),
      (clerk, "DELETE", "/products/1", `{}`, 204),
      (clerk, "POST", "/accounts", `{"name":"x","role":"office"}`, 201),
      (clerk, "POST", "/accounts/5/token", `{}`, 201),
      (clerk, "DELETE", "/accounts/5/token", `{}`, 204),
    ] {
      expect send_as_token_is(loss, account, method, path, body).status() == 401
      expect new_token(account).call(method, path, body).status() == status
    }
  })
}

test "a change isn't saved if its token is replaced or ended in the middle of its transaction" {
  loss = each(TokenLoss.all)
  with_order(programs, (_, otto) => {
    _ = add_person("olga", "office")
    for batch in [1, 2] { _ = finish(otto, batch, 200) }
    expect ship(otto, [(2, 1)]).int_at("id") == 1
    everything = shipment_of([(1, 105), (2, 20), (3, 52)])
    locks: List<sql.Statement> = [
      "lock table product, print_order, batch, shipment, shipment_line in share mode",
      "select id from account where id = 2 for share",
    ]

    // Each writes just one of the tables that `lock_caller` watches.
    for (method, path, body, status) in [
      ("POST", "/accounts/2/token", "", 201),
      ("POST", "/products", booklet, 201),
      ("PUT", "/batches/1/correction", `{"printed":125,"bound":125}`, 200),
      ("PUT", "/orders/1/tolerance", `{"over_percent":5,"under_percent":5}`, 200),
      ("PUT", "/shipments/1", `{"lines":[{"delivery_id":2,"copies":2}]}`, 200),
      ("DELETE", "/shipments/1", "", 204),
      ("POST", "/orders/1/shipments", everything[..], 201),
      ("POST", "/orders/1/invoice", "", 201),
    ] {
      olga = new_token(4)
      reply =
        held_up(locks, () => olga.call(method, path, body), () => lose_token(loss, account: 4))
      expect reply.status() == 401
      expect new_token(4).call(method, path, body).status() == status
    }
  })
}

test "when two in the office end each other's tokens at once, just one of them keeps theirs" {
  with_server(() => {
    clerks = [add_person("olga", "office"), add_person("omar", "office")]
    replies = at_once(2, i => clerks[i].delete("/accounts/{3 - i}/token"))
    outcome = (statuses(replies), clerks.map(clerk => clerk.get("/accounts").status()))
    expect outcome == ([204, 401], [200, 401]) or outcome == ([401, 204], [401, 200])
  })
}
