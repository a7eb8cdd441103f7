// One account in one fiscal year.
import ./values { Amount, Code, Dollars, Name }

pub data Account { name: Name, fund: Code, department: Code, adopted: Amount }

// What the account is allowed to spend.
pub fn Account.appropriation(self) -> Dollars { @adopted }
