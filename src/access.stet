// Who may do what with an account or a sale. Routes that irrigators and brokers can call get the
// one in their path only from here. Those that are just for the authority take `http.Staff`.
import error
import server/http { SignedIn }
import server/saved_state { Tx }
import server/store { Page }
import ./state { Account, Sale, State, authority_role }

// The rule that the claims about replies are stated in. It doesn't call `Viewer.may_see`, or a
// mistake there would change the rule along with the code.
pub spec fn is_shown_to(state: State, id: Str, user_id: Str, role: Int) -> Bool {
  account = state.accounts.row(id) else return false
  role >= authority_role
    or account.owner.id == user_id
    or any broker in account.brokers { broker.id == user_id }
}

pub spec fn is_owned_by(state: State, id: Str, user_id: Str) -> Bool {
  state.accounts.row(id) is some(account) and account.owner.id == user_id
}

pub spec fn sale_is_shown_to(state: State, id: Str, user_id: Str, role: Int) -> Bool {
  sale = state.sales.row(id) else return false
  is_shown_to(state, sale.seller, user_id, role) or is_shown_to(state, sale.buyer, user_id, role)
}

// Who is asking. The fields are private, so that handlers can't test them themselves.
pub check Viewer { id: Text, is_authority: Bool }

pub fn viewer_for(caller: SignedIn<Text>) -> Viewer {
  Viewer { id: caller.id, is_authority: caller.role >= authority_role }
}

// Who a change is for. Use this inside a change, so that a proof of the rules knows it too.
pub fn writer_for(tx: Tx) -> Viewer {
  Viewer { id: tx.user_id, is_authority: tx.role >= authority_role }
}

fn Viewer.may_see(self, account: Account) -> Bool {
  @is_authority or account.owner.id == @id or account.brokers.any(broker => broker.id == @id)
}

// An account that the viewer may not see gets 404, as if it didn't exist.
pub fn Viewer.visible_account(self, state: State, id: Str) -> Account {
  account = error.found(state.accounts.get(id))
  if not @may_see(account) { fail error.not_found() }
  account
}

// Like `visible_account`, but a broker or the authority gets 403.
pub fn Viewer.own_account(self, state: State, id: Str) -> Account {
  account = @visible_account(state, id)
  if account.owner.id != @id {
    fail error.forbidden("Only the account's owner can do that.", code: "not_owner")
  }

  account
}

// The sides of a sale whose owners may take a step.
pub type Side = buyer | either

// A viewer who sees neither of the sale's accounts gets 404, and any other wrong one gets 403.
pub fn Viewer.own_sale(self, state: State, id: Str, side: Side) -> Sale {
  sale = error.found(state.sales.get(id))
  (seller, buyer) = (state.party(sale.seller), state.party(sale.buyer))
  if buyer.owner.id == @id or (side is :either and seller.owner.id == @id) { return sale }

  if not @may_see(seller) and not @may_see(buyer) { fail error.not_found() }
  fail error.forbidden("You don't own an account that can do that.", code: "not_owner")
}

// One page of the accounts that the viewer may see, with their ids, oldest first.
pub fn Viewer.visible_accounts(
  self,
  state: State,
  cursor: Str,
  limit: Int,
) -> Page<(Text, Account)> {
  if @is_authority {
    return state.accounts.all().page<(Text, Account)>(cursor, limit, (id, account) => (id, account))
  }

  state.accounts.all_with_key(it => it.reader, @id).page<(Text, Account)>(
    cursor,
    limit,
    (id, account) => (id, account),
  )
}
