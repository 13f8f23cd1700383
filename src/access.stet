// Who may do what with an account. Routes that irrigators and brokers can call get accounts only
// from here. Those that are just for the authority take `http.Staff` instead.
import error
import server/http { SignedIn }
import server/saved_state { Tx }
import server/store { Page }
import ./state { Account, State, authority_role }

// The rule that the claims about replies are stated in. It doesn't call `Viewer.may_see`, or a
// mistake there would change the rule along with the code.
pub spec fn is_shown_to(state: State, id: Str, user_id: Str, role: Int) -> Bool {
  account = state.accounts.row(id) else return false
  role >= authority_role
    or account.owner.id == user_id
    or any broker in account.brokers { broker.id == user_id }
}

pub spec fn is_owned_by(state: State, id: Str, user_id: Str) -> Bool {
  state.accounts.row(id) is some(account) and account.owner.id == user_id
}

// Who is asking. The fields are private, so that handlers can't test them themselves.
pub check Viewer { id: Text, is_authority: Bool }

pub fn viewer_for(caller: SignedIn<Text>) -> Viewer {
  Viewer { id: caller.id, is_authority: caller.role >= authority_role }
}

// Who a change is for. Use this inside a change, so that a proof of the rules knows it too.
pub fn writer_for(tx: Tx) -> Viewer {
  Viewer { id: tx.user_id, is_authority: tx.role >= authority_role }
}

fn Viewer.may_see(self, account: Account) -> Bool {
  @is_authority or account.owner.id == @id or account.brokers.any(broker => broker.id == @id)
}

// An account that the viewer may not see gets 404, as if it didn't exist.
pub fn Viewer.visible_account(self, state: State, id: Str) -> Account {
  account = error.found(state.accounts.get(id))
  if not @may_see(account) { fail error.not_found() }
  account
}

// Like `visible_account`, but a broker or the authority gets 403.
pub fn Viewer.own_account(self, state: State, id: Str) -> Account {
  account = @visible_account(state, id)
  if account.owner.id != @id {
    fail error.forbidden("Only the account's owner can do that.", code: "not_owner")
  }

  account
}

// One page of the accounts that the viewer may see, with their ids, oldest first.
pub fn Viewer.visible_accounts(
  self,
  state: State,
  cursor: Str,
  limit: Int,
) -> Page<(Text, Account)> {
  if @is_authority {
    return state.accounts.all().page<(Text, Account)>(cursor, limit, (id, account) => (id, account))
  }

  state.accounts.all_with_key(it => it.reader, @id).page<(Text, Account)>(
    cursor,
    limit,
    (id, account) => (id, account),
  )
}
