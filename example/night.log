2027-01-06 23:00 extract_policies started
2027-01-06 23:15 extract_claims started
2027-01-06 23:40 extract_policies failed ORA-01555: snapshot too old
2027-01-06 23:40 extract_claims ok
2027-01-06 23:41 validate_policies failed policies.raw is not dated today
2027-01-06 23:41 build_claims_history started
2027-01-06 23:41 pay_claims started
2027-01-06 23:41 calculate_reserves started
2027-01-06 23:42 select_renewals failed policies.dat is not dated today
2027-01-06 23:42 report_exposure failed policies.dat is not dated today
2027-01-06 23:42 report_to_reinsurer failed policies.dat is not dated today
2027-01-06 23:42 update_motor_register failed policies.dat is not dated today
2027-01-06 23:43 list_broker_renewals failed renewals.dat is not dated today
2027-01-06 23:43 report_retention failed renewals.dat is not dated today
2027-01-06 23:51 pay_claims ok
2027-01-06 23:56 build_claims_history ok
2027-01-07 00:03 calculate_reserves failed no space left on the scratch disk
2027-01-07 00:04 track_reserve_movements failed reserves.dat is not dated today
2027-01-07 00:04 extract_solvency failed reserves.dat is not dated today
2027-01-07 00:05 report_large_losses failed movements.dat is not dated today
2027-01-07 00:30 load_rating_tables started
2027-01-07 00:31 load_rating_tables failed vendor_rates.csv has no trailer record
2027-01-07 00:32 rate_motor failed renewals.dat is not dated today
2027-01-07 00:32 rate_home failed renewals.dat is not dated today
2027-01-07 00:32 rate_travel failed renewals.dat is not dated today
2027-01-07 00:32 rate_pet failed renewals.dat is not dated today
2027-01-07 00:32 build_quote_tables started
2027-01-07 00:33 discount_motor failed motor.rated is not dated today
2027-01-07 00:33 discount_home failed home.rated is not dated today
2027-01-07 00:33 discount_travel failed travel.rated is not dated today
2027-01-07 00:33 discount_pet failed pet.rated is not dated today
2027-01-07 00:34 compose_motor_letters failed motor.priced is not dated today
2027-01-07 00:34 compose_home_letters failed home.priced is not dated today
2027-01-07 00:34 compose_travel_letters failed travel.priced is not dated today
2027-01-07 00:34 compose_pet_letters failed pet.priced is not dated today
2027-01-07 00:35 merge_letters failed motor.pdf is not dated today
2027-01-07 00:36 sort_by_postcode failed letters.pdf is not dated today
2027-01-07 00:36 email_renewals skipped
2027-01-07 00:36 archive_letters failed letters.pdf is not dated today
2027-01-07 00:37 print_renewal_letters skipped
2027-01-07 00:47 build_quote_tables ok
2027-01-07 00:48 publish_web_prices started
2027-01-07 00:48 feed_comparison_sites started
2027-01-07 00:53 publish_web_prices ok
2027-01-07 00:53 feed_comparison_sites ok
2027-01-07 01:30 load_bank_receipts started
2027-01-07 01:33 load_bank_receipts failed the bank's SFTP server timed out
2027-01-07 01:34 update_balances started
2027-01-07 01:54 update_balances ok
2027-01-07 01:55 collect_direct_debits started
2027-01-07 02:00 load_broker_sales started
2027-01-07 02:02 load_broker_sales failed broker_sales.csv is locked
2027-01-07 02:03 calculate_commission started
2027-01-07 02:10 collect_direct_debits ok
2027-01-07 02:11 post_ledger started
2027-01-07 02:18 calculate_commission ok
2027-01-07 02:19 compose_broker_statements started
2027-01-07 02:29 compose_broker_statements ok
2027-01-07 02:31 post_ledger ok
2027-01-07 02:32 reconcile_bank failed receipts.dat is not dated today
2027-01-07 02:32 load_warehouse failed movements.dat is not dated today
2027-01-07 02:33 report_cash failed reconciled.dat is not dated today
2027-01-07 02:33 find_arrears failed reconciled.dat is not dated today
2027-01-07 02:33 refresh_dashboards failed warehouse.db is not dated today
2027-01-07 02:34 compose_arrears_letters failed arrears.dat is not dated today
2027-01-07 02:34 build_management_pack failed dashboards.cube is not dated today
2027-01-07 02:35 print_arrears_letters skipped
2027-01-07 03:00 load_broker_sales started
2027-01-07 03:10 load_broker_sales ok
