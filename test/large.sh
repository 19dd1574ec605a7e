#!/bin/sh
# Runs the built program on a case with 100,000 each of costs, claims, lawyers and payments.
set -eu

# Prints a JSON list that has the template once for each number, which takes the place of its #.
list_of() {
  seq 100000 | awk -v template="$1" '
    BEGIN { split(template, halves, "#"); printf "[" }
    { printf "%s%s%d%s", (NR > 1 ? "," : ""), halves[1], $1, halves[2] }
    END { printf "]" }'
}

cat > case.json <<END
{
  "client": "Client", "firm": "Firm", "settlement": 10000000, "settled_on": "2026-09-14",
  "agreement": { "basis": "gross", "tiers": [{ "stage": "pre_suit", "rate": "40%" }] },
  "costs": $(list_of '{"payee": "Vendor #", "description": "Records", "amount": 10}'),
  "repayment_claims": $(list_of '{"claimant": "Insurer #", "amount": 20, "legal_costs": "pro_rata"}'),
  "fee_claims": $(list_of '{"lawyer": "Lawyer #", "share": {"amount": 5}, "status": "disputed"}'),
  "payments": $(list_of '{"party": "Insurer #", "amount": 12}')
}
END

"$PROGRAM" case.json > out
grep -q '^Client  *4,000,000.00 ' out
grep -q '^Less to recover  *200,000.00$' out
grep -q '^Must stay held  *500,000.00$' out

# Now every cost is disputed, and the first is a cent higher. Each claim is then worth a trace less
# than 10.00, so it gets 9.99, and the 100,000 fractions of a cent are held.
sed -e 's/"amount": 10}/"amount": 10, "disputed": 1}/g' -e 's/"amount": 10,/"amount": 10.01,/' \
  case.json > disputed.json
"$PROGRAM" disputed.json > out
grep -q '^Client  *3,999,999.99 ' out
grep -q '^Less to recover  *201,000.00$' out
grep -q '^Must stay held  *601,000.00$' out

# Now one insurer has all the claims, and they come to more than the 5,000,000 that's left for them.
sed -e 's/Insurer [0-9]*/Insurer/g' -e 's/"amount": 20,/"amount": 200,/g' case.json > lone.json
"$PROGRAM" lone.json > out
grep -q '^Insurer  *5,000,000.00 ' out
grep -q '^Must stay held  *500,000.00$' out

# Now the other lawyers have been paid 40.00 each in place of the insurers, which is the whole fee.
# Everyone else can still be paid in full.
sed -e 's/"party": "Insurer/"party": "Lawyer/g' -e 's/"amount": 12}/"amount": 40}/g' \
  case.json > taken.json
"$PROGRAM" taken.json > out
grep -q '^Can be paid now  *6,000,000.00$' out
grep -q '^Once that is paid, the lawyers must put back 500,000.00 ' out

# Now the claims have ranks, and together they get at most a tenth of the 5,000,000 that's left.
# They ask for 10.00 each, so in one rank they get 5.00 each.
limit='"claim_limit": { "cap": { "rate": "10%", "of": "net_recovery" } }'
with_ranks() {
  sed -e "s/\"firm\": \"Firm\"/&, $limit/" -e "s/\"claimant\": \"Insurer \([0-9]*\)\"/&, \"rank\": $1/g" "$2"
}

with_ranks 1 case.json > one_rank.json
"$PROGRAM" one_rank.json > out
grep -q '^Client  *4,500,000.00 ' out
test "$(grep -c ' is left 5.00 short.$' out)" = 100000

# With a rank each, the first half are met in full.
with_ranks '\1' case.json > many_ranks.json
"$PROGRAM" many_ranks.json > out
grep -q '^Insurer 50000  *10.00 ' out
test "$(grep -c ' is left 10.00 short.$' out)" = 50000

# With the costs disputed, each asks for 9.99, and the cap is a trace less than 500,000.
with_ranks 1 disputed.json > one_rank.json
"$PROGRAM" one_rank.json > out
grep -q '^Client  *4,499,999.99 ' out
test "$(grep -c ' is left 5.00 short.$' out)" = 100000

with_ranks '\1' disputed.json > many_ranks.json
"$PROGRAM" many_ranks.json > out
grep -q '^Insurer 49999  *9.99 ' out
grep -q '^Insurer 50001 is left 9.99 short.$' out

# Now 1,000,000 of the fee is waived, so each claim bears 8.00 of legal costs and asks for 12.00.
with_waiver() { sed "s/\"firm\": \"Firm\"/&, \"fee_waived\": $1/" "$2"; }

with_waiver 1000000 case.json > waived.json
"$PROGRAM" waived.json > out
grep -q '^Fee waived by the firm: 1,000,000.00$' out
grep -q '^Client  *4,800,000.00 ' out
grep -q '^Firm  *2,500,000.00 ' out
grep -q '^Must stay held  *500,000.00$' out

# With the largest waiver there's no fee, so every ranked claim asks for 17.99 of a cap that's a
# trace less than 900,000.
with_waiver 92233720368547758.07 one_rank.json > waived.json
"$PROGRAM" waived.json > out
grep -q '^Fee waived by the firm: 4,000,000.00$' out
grep -q '^Client  *8,099,999.99 ' out
test "$(grep -c ' is left 9.00 short.$' out)" = 100000

# Now the firm is listed for 3,500,000 beside the others' 500,000, and waives 100,000 more than that.
sed 's/"fee_claims": \[/&{"lawyer": "Firm", "share": {"amount": 3500000}, "status": "agreed"},/' \
  case.json > listed.json
with_waiver 3600000 listed.json > waived.json
"$PROGRAM" waived.json > out
grep -q '^Must stay held  *400,000.00$' out
test "$(tail -n 1 out)" = "The waiver takes 100,000.00 from other lawyers' claims on the fee."

# The lone insurer's bills come to twice the settlement, so only the first half bear legal costs,
# and it asks for 15,000,000. With a rank and the costs disputed, what it's left short may change.
sed -e 's/"legal_costs"/"rank": 1, &/g' -e 's/"amount": 10}/"amount": 10, "disputed": 1}/g' \
  lone.json > ranked.json
"$PROGRAM" ranked.json > out
grep -q '^Insurer is left 10,000,000.00 short.$' out
test "$(tail -n 1 out)" = 'These amounts may rise or fall when the disputes end.'

# The lawyers have taken 7,000,000, which leaves 2,000,000 after the costs. The client's minimum
# comes first, so only half of the limited claims can be paid now.
limit='"claim_limit": { "client_minimum": 1500000 }'
sed 's/"amount": 40}/"amount": 70}/g' taken.json > drained.json
with_ranks '\1' drained.json > minimum.json
"$PROGRAM" minimum.json > out
grep -q '^Client .* 4,000,000.00  *1,500,000.00$' out
grep -q '^Insurer 50000 .* 10.00  *10.00$' out
grep -q '^Insurer 50001 .* 10.00  *0.00$' out
