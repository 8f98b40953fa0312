job,minutes,repeat,deadline,uses,produces
extract_policies,55,safe,,policy_db,policies.raw
validate_policies,10,safe,,policies.raw,policies.dat
select_renewals,10,safe,,policies.dat,renewals.dat
load_rating_tables,10,safe,,vendor_rates.csv,rates.dat
extract_claims,25,safe,,claims_db,claims.dat
build_claims_history,15,safe,,claims.dat,claims_history.dat
pay_claims,10,unsafe,07:00,claims.dat,claim_payments.bacs
rate_motor,25,safe,,renewals.dat rates.dat claims_history.dat,motor.rated
rate_home,20,safe,,renewals.dat rates.dat claims_history.dat,home.rated
rate_travel,5,safe,,renewals.dat rates.dat,travel.rated
rate_pet,5,safe,,renewals.dat rates.dat,pet.rated
discount_motor,5,safe,,motor.rated,motor.priced
discount_home,5,safe,,home.rated,home.priced
discount_travel,2,safe,,travel.rated,travel.priced
discount_pet,2,safe,,pet.rated,pet.priced
compose_motor_letters,15,safe,,motor.priced,motor.pdf
compose_home_letters,12,safe,,home.priced,home.pdf
compose_travel_letters,4,safe,,travel.priced,travel.pdf
compose_pet_letters,4,safe,,pet.priced,pet.pdf
merge_letters,5,safe,,motor.pdf home.pdf travel.pdf pet.pdf,letters.pdf
sort_by_postcode,5,safe,,letters.pdf,letters.spool
print_renewal_letters,35,unsafe,08:30,letters.spool,
email_renewals,10,unsafe,,letters.pdf,
archive_letters,10,safe,,letters.pdf,letters.archive
list_broker_renewals,5,safe,,renewals.dat,broker_renewals.csv
report_retention,5,safe,,renewals.dat,retention.xlsx
report_exposure,15,safe,,policies.dat,exposure.xlsx
report_to_reinsurer,10,safe,,policies.dat claims.dat,bordereau.csv
update_motor_register,20,safe,10:00,policies.dat,register.xml
build_quote_tables,15,safe,,rates.dat,quotes.dat
publish_web_prices,5,safe,,quotes.dat,web_prices.json
feed_comparison_sites,5,safe,,quotes.dat,comparison.xml
load_bank_receipts,5,safe,,bank_statement.csv,receipts.dat
update_balances,20,safe,,receipts.dat,balances.dat
collect_direct_debits,15,unsafe,,balances.dat,debits.bacs
post_ledger,20,safe,,debits.bacs balances.dat claim_payments.bacs,ledger.dat
reconcile_bank,10,safe,,receipts.dat ledger.dat,reconciled.dat
report_cash,5,safe,,reconciled.dat,cash.xlsx
find_arrears,10,safe,,reconciled.dat,arrears.dat
compose_arrears_letters,5,safe,,arrears.dat,arrears.pdf
print_arrears_letters,10,unsafe,,arrears.pdf,
calculate_reserves,40,safe,,claims.dat,reserves.dat
track_reserve_movements,10,safe,,reserves.dat,movements.dat
report_large_losses,5,safe,,movements.dat,large_losses.xlsx
extract_solvency,15,safe,,reserves.dat,solvency.csv
load_warehouse,45,safe,,movements.dat policies.dat ledger.dat,warehouse.db
refresh_dashboards,10,safe,,warehouse.db,dashboards.cube
build_management_pack,10,safe,,dashboards.cube,management.pdf
load_broker_sales,10,safe,,broker_sales.csv,sales.dat
calculate_commission,15,safe,,sales.dat,commission.dat
compose_broker_statements,10,safe,,commission.dat,broker_statements.pdf
