import server/scenarios
import ./helpers { go_to, hire, in_january, move_now, plain_details, request_transfer }

with scenarios

test "a transfer takes effect on the UTC day of its second sign-off" {
  in_january((de, fr) => {
    _ = hire(de, "GUS", plain_details)
    go_to("01-09", "23:59:00")
    expect move_now(de, fr, "GUS", "FR").text_at("effective_date") == "2027-01-09"
    go_to("01-10", "00:00:00")
    expect move_now(fr, de, "GUS", "DE").text_at("effective_date") == "2027-01-10"
    expect fr.get("/transfers").text_at("items.0.effective_date") == "2027-01-09"
    expect not request_transfer(de, "GUS", "FR").contains("effective_date")
  })
}

test "a day stays over if the clock is set back" {
  in_january((de, fr) => {
    _ = hire(de, "GUS", plain_details)
    go_to("01-10")
    expect de.get("/files").status() == 200
    go_to("01-09")
    expect move_now(de, fr, "GUS", "FR").text_at("effective_date") == "2027-01-10"
  })
}
