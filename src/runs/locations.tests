// Listings whose location could mean several regions, or none.
import server/scenarios
import /src/main { with_tool }
import ./harness { Printed, expect_run, result_line }

test "a shared, blank, unknown or contradictory location keeps every size that it could mean"
    with scenarios {
  with_tool(() => {
    regions = """
      unit bigha
      unit guntha
      region Bihar
        region Patna
        region Aurangabad
          bigha = 5/8 acre
      region Maharashtra
        guntha = 1/40 acre
        region Aurangabad
          bigha = 30 guntha
      """
    input = """
      id,location,area,sides,price,unit_price
      1,Aurangabad,1 bigha,,,
      2,"Maharashtra, Aurangabad",1 bigha,,,
      3,Aurangabad,1 bigha,,Rs 30 lakh,1 lakh per guntha
      4,,1 bigha,,,
      5,?,1 bigha,,,
      6,"Patna, Maharashtra",1 bigha,,,
      7,"Patna, Maharashtra",1 acre,,,
      """
    bihar: Printed = ("2529.29", "2529.285264", "Aurangabad, Bihar")
    maharashtra: Printed = ("3035.14", "3035.1423168", "Aurangabad, Maharashtra")
    acre: Printed = ("4046.86", "4046.8564224", "anywhere")
    both = [bihar, maharashtra]
    apart: List<Text> = ["the location names regions that aren't inside one another"]
    lines = [
      result_line("1", "1 bigha", "ambiguous", both),
      result_line("2", "1 bigha", "resolved", [maharashtra]),
      result_line("3", "1 bigha", "resolved", [maharashtra]),
      result_line("4", "1 bigha", "ambiguous", both),
      result_line("5", "1 bigha", "flagged", both, ["the location names no known region"]),
      result_line("6", "1 bigha", "flagged", both, apart),
      result_line("7", "1 acre", "resolved", [acre], apart),
    ]
    expect_run("", input, "7 listings, 3 to review", lines, regions)
  })
}

test "names that differ only by a sign each find their own region, and so does a postal code"
    with scenarios {
  with_tool(() => {
    regions = """
      unit marla
      region Punjab
        marla = 272.25 sq ft
        region S.A.S. Nagar
          marla = 225 sq ft
        region Jalandhar, 144001
          marla = 207 sq ft
          region SAS Nagar
          region Ward 12
      """
    input = """
      id,location,area,sides,price,unit_price
      1,"S.A.S. Nagar, Punjab",10 marla,,,
      2,"SAS Nagar, Punjab",10 marla,,,
      3,"S.A.S. Nagar, Jalandhar",10 marla,,,
      4,"Ward 12, Punjab",10 marla,,,
      5,"Ward 1-2, Punjab",10 marla,,,
      6,Punjab - 144001,10 marla,,,
      """
    punjab: Printed = ("252.93", "252.9285264", "Punjab")
    dotted: Printed = ("209.03", "209.03184", "S.A.S. Nagar, Punjab")
    jalandhar: Printed = ("192.31", "192.3092928", "Jalandhar, Punjab")
    lines = [
      result_line("1", "10 marla", "resolved", [dotted]),
      result_line("2", "10 marla", "resolved", [jalandhar]),
      result_line("3", "10 marla", "resolved", [jalandhar]),
      result_line("4", "10 marla", "resolved", [jalandhar]),
      result_line(
        "5",
        "10 marla",
        "ambiguous",
        [punjab, dotted, jalandhar],
        ["part of the location names no known region"],
      ),
      result_line("6", "10 marla", "resolved", [jalandhar]),
    ]
    expect_run("", input, "6 listings, 1 to review", lines, regions)
  })
}
