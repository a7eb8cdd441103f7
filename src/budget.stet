// The route that shows a year's whole budget: funds, then departments, then accounts.
import error
import json { Json }
import server/http { Request, SignedIn }
import server/verbs { Verbs }
import ./accounts { Balance }
import ./state { database, State }
import ./values { FiscalYear }

pub fn add_routes(edit router: http.Router<Text>) { router.read("GET /years/:year/budget", show) }

data Budget is Json { year: Int, balance: Balance, funds: List<FundPart> }
data FundPart { code: Text, name: Text, balance: Balance, departments: List<DepartmentPart> }
data DepartmentPart { code: Text, name: Text, balance: Balance, accounts: List<Line> }
data Line { code: Text, name: Text, balance: Balance }

fn show(_: SignedIn<Text>, request: Request, year: FiscalYear) -> Budget {
  database.read(request, state => {
    if not state.years.has(year) { fail error.not_found() }
    var lines = Map<Text, Map<Text, List<Line>>>()  // by fund and department
    for row in state.accounts.all().under(year) {
      ((_, code), account) = (row.key(), row.value())
      line = Line { code, name: account.name, balance: Balance.of(account) }
      lines.get_or_insert(account.fund, Map()).get_or_insert(account.department, []).push(line)
    }

    funds =
      lines.map((code, in_fund) => fund_part(state, code, in_fund)).sorted_by(it => it.code[..])
    Budget { year, balance: Balance.sum(funds.map(it => it.balance)), funds }
  })
}

fn fund_part(state: State, code: Str, lines: Map<Text, List<Line>>) -> FundPart {
  fund = state.funds.get(code) else panic("funds are never removed")
  departments = lines
    .map((department, accounts) => department_part(state, department, accounts))
    .sorted_by(it => it.code[..])
  balance = Balance.sum(departments.map(it => it.balance))
  FundPart { code, name: fund.name, balance, departments }
}

fn department_part(state: State, code: Str, accounts: List<Line>) -> DepartmentPart {
  department = state.departments.get(code) else panic("departments are never removed")
  balance = Balance.sum(accounts.map(it => it.balance))
  DepartmentPart { code, name: department.name, balance, accounts }
}
