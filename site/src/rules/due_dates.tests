import ../testing/dates { in_2027 }
import ../testing/fixtures { bos }
import ./invoices { Bill }
import ./our_details { DaysToPay }

fn due_on(date: Date, total: Euros, days_to_pay: DaysToPay?) -> Text? {
  month = in_2027(1, 1).year_month()
  bill = Bill { party: bos, name: "Bos", town: "Haarlem", lines: [:adjustment(month, total)] }
  due_date(Invoice { number: 1, date, month, bill }, OurDetails { days_to_pay }).map(it => "{it}")
}

test due_on {
  in_2027(3, 1), 80, 14    => "2027-03-15"
  in_2027(3, 1), 0.01, 0   => "2027-03-01"
  in_2027(3, 1), 80, 365   => "2028-02-29"
  in_2027(2, 20), 80, 14   => "2027-03-06"
  in_2027(12, 31), 80, 1   => "2028-01-01"
  in_2027(3, 1), 80, none  => none
  in_2027(3, 1), 0, 14     => none
  in_2027(3, 1), -0.01, 14 => none
}

test is_overdue {
  in_2027(3, 15), 0.01, in_2027(3, 16) => true
  in_2027(3, 15), 80, in_2027(4, 1)    => true
  in_2027(3, 15), 80, in_2027(3, 15)   => false
  in_2027(3, 15), 80, in_2027(2, 20)   => false
  in_2027(3, 15), 0, in_2027(3, 16)    => false
  none, 80, in_2027(5, 1)              => false
}
