// The library as other projects see it. README.md describes a case and its statement.
pub module

import ./src/accounts
import ./src/cases
import ./src/division
import ./src/fees
import ./src/money
import ./src/rank_problems
import ./src/spelling
import ./src/statements

// Returns the revised statement. To revise it again, change the case and call this again.
pub fn redivide(case: Case) -> Statement
    fails TierProblem | RankProblem | NameProblem | PaymentProblem {
  claim same as statements.redivide

  statements.redivide(case)
}

// A case and its parts.
pub type Case = cases.Case
pub type Name = cases.Name
pub type Settlement = cases.Settlement
pub type Agreement = fees.Agreement
pub type Basis = fees.Basis
pub type Tier = fees.Tier
pub type Stage = fees.Stage
pub type Milestone = fees.Milestone
pub type Cost = cases.Cost
pub type RepaymentClaim = cases.RepaymentClaim
pub type Rank = cases.Rank
pub type CostSharing = cases.CostSharing
pub type ClaimLimit = cases.ClaimLimit
pub type Cap = cases.Cap
pub type CapBase = cases.CapBase
pub type FeeClaim = cases.FeeClaim
pub type FeeShare = cases.FeeShare
pub type Status = cases.Status
pub type Entry = cases.Entry

// A statement and its parts.
pub type Statement = statements.Statement
pub type Division = division.Division
pub type Section = division.Section
pub type Line = division.Line
pub type Account = accounts.Account

pub type Amount = money.Amount
pub type Money = money.Money
pub type Rate = money.Rate

// Why a case is refused.
pub type TierProblem = fees.TierProblem
pub type RankProblem = rank_problems.RankProblem
pub type NameProblem = spelling.NameProblem
pub type PaymentProblem = accounts.PaymentProblem
