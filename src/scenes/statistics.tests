// Counts of nesting females, and their return intervals.
import ../main
import ./helpers/requests { admin, jalova, restore, send_report, set_aside }
import ./helpers/surveys { report_misreading, with_beaches }

with main

test "a flagged history has no returns until its misreading is set aside" {
  with_beaches(ana => {
    report_misreading(ana)
    expect admin().get("/statistics/returns").body
      == `{"returns":0,"mean_years":null,"intervals":[],"flagged_left_out":1}`
    expect admin().get("/statistics/females").json_at("seasons.0")
      == `{"season":2000,"females":1,"flagged":1}`

    _ = set_aside(admin(), 4)
    expect admin().get("/statistics/returns").body
      == `{"returns":1,"mean_years":3.00,"intervals":[{"years":3,"returns":1}],"flagged_left_out":0}`
    expect admin().get("/statistics/females").json_at("seasons")
      == `[{"season":2000,"females":2,"flagged":0},{"season":2003,"females":1,"flagged":0}]`
  })
}

// Postgres reads a row that has been updated after the others.
test "setting a sighting aside and restoring it doesn't move a return to another beach" {
  with_beaches(ana => {
    expect admin().post("/beaches", jalova).int_at("id") == 3
    _ = send_report(ana, "A1", "2000-07-01")
    for beach_id in [1, 3] { _ = send_report(ana, "A1", "2003-07-01", beach_id) }
    queries = ["returns", "returns?beach_id=1", "returns?beach_id=3"]
    before = queries.map(query => admin().get("/statistics/{query}").int_at("returns"))

    expect set_aside(admin(), 2).status() == 200 and restore(admin(), 2).status() == 200
    expect queries.map(query => admin().get("/statistics/{query}").int_at("returns")) == before
    expect before == [1, 1, 1]
  })
}

test "statistics can be for one beach, and a season can begin in any month" {
  with_beaches(ana => {
    _ = send_report(ana, "A1", "2000-12-20")
    _ = send_report(ana, "A1", "2001-01-05")
    _ = send_report(ana, "A1", "2003-01-05", beach_id: 2)
    expect admin().get("/statistics/females?beach_id=1&first_month=7").json_at("seasons")
      == `[{"season":2000,"females":1,"flagged":0}]`
    expect admin().get("/statistics/returns?beach_id=1").int_at("returns") == 0
    expect admin().get("/statistics/returns?beach_id=2").int_at("returns") == 1

    for query in ["females?first_month=13", "females?beach_id=3", "returns?beach_id=3"] {
      expect admin().get("/statistics/{query}").status() == 400
    }
  })
}
