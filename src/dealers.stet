// The maker's staff add dealers, and add and remove their technicians. Nobody joins by themselves.
import error
import json { Json }
import sql { Row }
import server/db { Page, Tx }
import server/http { Created, Staff }
import server/members
import server/members_sql
import server/owned
import server/row
import server/row_ids { Id }
import server/verbs { Verbs }
import ./access { Dealers }
import ./database

pub fn add_routes(edit router: http.Router<Text>) {
  router.change("POST /dealers", add_dealer)
  router.read("GET /dealers", list_dealers)
  router.query("GET /dealers/:dealer_id/technicians", list_technicians)
  router.change("DELETE /dealers/:dealer_id/technicians/:id", remove_technician)
  router.with(members.slow, group => {
    group.write("POST /dealers/:dealer_id/technicians", add_technician)
  })
}

type Paging = owned.Wanted<100>

type DealerName = Text where 1 <= it.char_count() <= 200
data NewDealer is Json { name: DealerName }
data Dealer is Json, Row { id: Id<Dealers>, name: Text }

fn add_dealer(staff: Staff<Text>, edit tx: Tx, new: NewDealer) -> Created<Dealer> {
  Created(
    tx.execute_one<Dealer>("""
      insert into {access.dealers_for_staff(staff)} (name) values ({new.name})
      on conflict (name) do nothing returning *
      """)
      else fail error.conflict("A dealer already has that name.", code: "taken")
  )
}

fn list_dealers(staff: Staff<Text>, paging: Paging) -> Page<Dealer> {
  db.page<Dealer>(access.dealers_for_staff(staff).read_only(), "name", paging.page())
}

fn find_dealer(staff: Staff<Text>, edit tx: Tx, id: Id<Dealers>) -> Dealer {
  error.found(tx.find<Dealer>(access.dealers_for_staff(staff), id))
}

data NewTechnician is Json { name: Text, password: Text }
data Account is Json, Row { id: Text, name: Text }

fn add_technician(
  staff: Staff<Text>,
  dealer_id: Id<Dealers>,
  new: NewTechnician,
) -> Created<Account> {
  // Hashing is slow, so it's kept out of the transaction.
  password = members.hash_password(new.password, database.accounts)
  Created(db.transaction(tx => {
    dealer = find_dealer(staff, edit tx, dealer_id)
    member = members.add_account(edit tx, new.name, password, database.accounts)
    tx.execute("""
      insert into {access.technicians_for_staff(staff)} (member_id, dealer_id)
      values ({member.id}, {dealer.id})
      """)
    Account { id: member.id, name: member.name }
  }))
}

fn list_technicians(
  staff: Staff<Text>,
  edit tx: Tx,
  dealer_id: Id<Dealers>,
  paging: Paging,
) -> Page<Account> {
  dealer = find_dealer(staff, edit tx, dealer_id)
  accounts: sql.Rows<Account> = """
    select member.id, member.name from {access.technicians_for_staff(staff)}
    join {members_sql.member_names()} member on member.id = technician.member_id
    where technician.dealer_id = {dealer.id}
    """
  tx.page<Account>(accounts, "name", paging.page())
}

// Their sessions end at once. The logs that they uploaded stay with the dealer.
fn remove_technician(staff: Staff<Text>, edit tx: Tx, dealer_id: Id<Dealers>, id: Str) {
  tx.must_change("""
    delete from {access.technicians_for_staff(staff)}
    where member_id = {id} and dealer_id = {dealer_id}
    """)
  members.remove_account(edit tx, id, members.as_staff(staff), database.accounts)
}

// Returns the name of the account that's making this change.
pub fn callers_name(edit tx: Tx) -> Text {
  id = tx.actor().id
  row.required(tx.one<Text>("select name from {members_sql.member_names()} where id = {id}"))
}
