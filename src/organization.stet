// The routes for funds and departments, which last from one fiscal year to the next.
import json { Json }
import server/http { Request, Response, SignedIn }
import server/verbs { Verbs }
import ./access
import ./paging { Page, Wanted }
import ./state { database, Department, Fund }
import ./turns
import ./values { Code, Name }

pub fn add_routes(edit router: http.Router<Text>) {
  router.read("GET /funds", list_funds)
  router.write("PUT /funds/:code", put_fund)
  router.read("GET /departments", list_departments)
  router.write("PUT /departments/:code", put_department)
}

data Naming is Json { name: Name }
data Named is Json { code: Text, name: Text }

fn list_funds(_: SignedIn<Text>, request: Request, wanted: Wanted) -> Page<Named> {
  database.read(request, state => {
    page = state.funds.all()
      .page(wanted.from, wanted.limit, (code, fund) => { some(Named { code, name: fund.name }) })

    Page { items: page.items, next: page.next }
  })
}

fn put_fund(caller: SignedIn<Text>, request: Request, code: Code, naming: Naming) -> Response {
  turns.write(request, caller, (state, tx) => {
    access.permit(state, tx, :finance_officer)
    status: u16 = if state.funds.has(code) { 200 } else { 201 }
    state.funds.put(code, Fund { name: naming.name })
    http.json_of(status, Named { code, name: naming.name })
  })
}

fn list_departments(_: SignedIn<Text>, request: Request, wanted: Wanted) -> Page<Named> {
  database.read(request, state => {
    page = state.departments.all().page(wanted.from, wanted.limit, (code, department) => {
      some(Named { code, name: department.name })
    })

    Page { items: page.items, next: page.next }
  })
}

fn put_department(
  caller: SignedIn<Text>,
  request: Request,
  code: Code,
  naming: Naming,
) -> Response {
  turns.write(request, caller, (state, tx) => {
    access.permit(state, tx, :finance_officer)
    status: u16 = if state.departments.has(code) { 200 } else { 201 }
    state.departments.put(code, Department { name: naming.name })
    http.json_of(status, Named { code, name: naming.name })
  })
}
