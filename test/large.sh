#!/bin/sh
# Runs the built program on cases with 100,000 each of costs, claims, lawyers and payments.
set -eu

# Prints 100,000 JSON items. Each is the template, with its own number in place of any #.
items() {
  seq 100000 | awk -v template="$1" '
    BEGIN { count = split(template, pieces, "#") }
    {
      printf "%s%s", (NR > 1 ? "," : ""), pieces[1]
      for (at = 2; at <= count; at++) printf "%d%s", $1, pieces[at]
    }'
}

# Builds a case, and writes its statement to $1.txt. The other arguments, such as waived=100,
# replace the parts below for this case alone. With none, the settlement of 10,000,000 has costs of
# 1,000,000 and a fee of 4,000,000. That leaves 5,000,000, of which each claim asks for 10.00.
run_case() {
  name=$1
  shift
  waived=0
  limit=null
  first_cost=10
  cost_disputed=0
  claimant='Insurer #'
  claimed=20
  rank=null
  firms_claim=
  paid_to='Insurer #'
  paid=12
  for part in "$@"; do export "$part"; done

  cost='{"payee": "Vendor #", "description": "Records", "amount": 10, "disputed": '$cost_disputed'}'
  terms='"legal_costs": "pro_rata", "rank": '$rank
  claim='{"claimant": "'$claimant'", "amount": '$claimed', '$terms'}'
  lawyer='{"lawyer": "Lawyer #", "share": {"amount": 5}, "status": "disputed"}'
  payment='{"party": "'$paid_to'", "amount": '$paid'}'
  cat > "$name.json" <<END
{
  "client": "Client", "firm": "Firm", "settlement": 10000000, "settled_on": "2026-09-14",
  "agreement": { "basis": "gross", "tiers": [{ "stage": "pre_suit", "rate": "40%" }] },
  "fee_waived": $waived,
  "costs": [$(items "$cost" | sed "s/\"amount\": 10/\"amount\": $first_cost/")],
  "repayment_claims": [$(items "$claim")],
  "claim_limit": $limit,
  "fee_claims": [$firms_claim $(items "$lawyer")],
  "payments": [$(items "$payment")]
}
END
  "$PROGRAM" "$name.json" > "$name.txt"
  rm "$name.json"
}

fail() {
  echo "$name: $1"
  exit 1
}

# These look at the statement of the last case that was run.
expect_line() { grep -q "$1" "$name.txt" || fail "no line matches '$1'"; }
expect_count() { [ "$(grep -c "$2" "$name.txt")" = "$1" ] || fail "'$2' isn't on $1 lines"; }
expect_last_line() { [ "$(tail -n 1 "$name.txt")" = "$1" ] || fail "the last line isn't '$1'"; }

cap='{ "cap": { "rate": "10%", "of": "net_recovery" } }'

run_case plain
expect_line '^Client  *4,000,000.00 '
expect_line '^Less to recover  *200,000.00$'
expect_line '^Must stay held  *500,000.00$'

# Every cost is disputed, and the first is a cent higher. Each claim is then worth a trace less than
# 10.00, so it gets 9.99, and the 100,000 fractions of a cent are held.
run_case disputed_costs cost_disputed=1 first_cost=10.01
expect_line '^Client  *3,999,999.99 '
expect_line '^Less to recover  *201,000.00$'
expect_line '^Must stay held  *601,000.00$'

# One insurer has all the claims, and they come to more than the 5,000,000 that's left for them.
run_case lone_claimant claimant=Insurer claimed=200 paid_to=Insurer
expect_line '^Insurer  *5,000,000.00 '
expect_line '^Must stay held  *500,000.00$'

# The other lawyers have been paid the whole fee. Everyone else can still be paid in full.
run_case fee_taken paid_to='Lawyer #' paid=40
expect_line '^Can be paid now  *6,000,000.00$'
expect_line '^Once that is paid, the lawyers must put back 500,000.00 '

# The claims share a cap of 500,000 in one rank, so they get 5.00 each.
run_case one_rank rank=1 limit="$cap"
expect_line '^Client  *4,500,000.00 '
expect_count 100000 ' is left 5.00 short.$'

# The claims share that cap with a rank each, so the first half are met in full.
run_case many_ranks rank='#' limit="$cap"
expect_line '^Insurer 50000  *10.00 '
expect_count 50000 ' is left 10.00 short.$'

# With the costs disputed, each ranked claim asks for 9.99 of a cap that's a trace under 500,000.
run_case one_rank_disputed rank=1 limit="$cap" cost_disputed=1 first_cost=10.01
expect_line '^Client  *4,499,999.99 '
expect_count 100000 ' is left 5.00 short.$'

run_case many_ranks_disputed rank='#' limit="$cap" cost_disputed=1 first_cost=10.01
expect_line '^Insurer 49999  *9.99 '
expect_line '^Insurer 50001 is left 9.99 short.$'

# 1,000,000 of the fee is waived, so each claim bears 8.00 of legal costs and asks for 12.00.
run_case waiver waived=1000000
expect_line '^Fee waived by the firm: 1,000,000.00$'
expect_line '^Client  *4,800,000.00 '
expect_line '^Firm  *2,500,000.00 '
expect_line '^Must stay held  *500,000.00$'

# With the largest waiver there's no fee, so every ranked claim asks for 17.99 of a cap that's a
# trace less than 900,000.
run_case largest_waiver waived=92233720368547758.07 rank=1 limit="$cap" \
  cost_disputed=1 first_cost=10.01
expect_line '^Fee waived by the firm: 4,000,000.00$'
expect_line '^Client  *8,099,999.99 '
expect_count 100000 ' is left 9.00 short.$'

# The firm is listed for 3,500,000 beside the others' 500,000, and waives 100,000 more than that.
run_case listed_firm waived=3600000 \
  firms_claim='{"lawyer": "Firm", "share": {"amount": 3500000}, "status": "agreed"},'
expect_line '^Must stay held  *400,000.00$'
expect_last_line "The waiver takes 100,000.00 from other lawyers' claims on the fee."

# One insurer's bills come to twice the settlement, so only the first half bear legal costs, and it
# asks for 15,000,000. It has a rank and the costs are disputed, so what it's left short may change.
run_case lone_ranked_claimant claimant=Insurer claimed=200 paid_to=Insurer rank=1 cost_disputed=1
expect_line '^Insurer is left 10,000,000.00 short.$'
expect_last_line 'These amounts may rise or fall when the disputes end.'

# The lawyers have taken 7,000,000, which leaves 2,000,000 after the costs. The client's minimum
# comes first, so only half of the limited claims can be paid now.
run_case minimum paid_to='Lawyer #' paid=70 rank='#' limit='{ "client_minimum": 1500000 }'
expect_line '^Client .* 4,000,000.00  *1,500,000.00$'
expect_line '^Insurer 50000 .* 10.00  *10.00$'
expect_line '^Insurer 50001 .* 10.00  *0.00$'
