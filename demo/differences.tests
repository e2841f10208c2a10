import csv
import tablediff { Row }
import server/scenarios { read_file, run_command, write_file }
import ./helpers { differences_header, with_samples }

test quoted_if_needed {
  ""                => ""
  " =1+1 "          => " =1+1 "
  "\u{feff}Ann\t\\" => "\u{feff}Ann\t\\"
  "Gray, Sam"       => `"Gray, Sam"`
  `5" disk`         => `"5"" disk"`
  "a\nb"            => "\"a\nb\""
  "a\rb"            => "\"a\rb\""
}

test "any cells can be read back from their record" (id: Int, cells: [Text]) {
  row = Row { key: id, cells: cells.map(cell => some(cell)) }
  fields: List<Text> = ["duplicate", "right", "{id}", ""]
  expect csv.rows(records(:duplicate(:right, row), []), ',') == [fields + cells]
}

test "the samples' differences are written, and the report stays the same" with scenarios {
  with_samples(() => {
    run = run_command("before.csv after.csv out.csv")
    expect run.exit_code == 1 and run == run_command("before.csv after.csv")
    expect read_file("out.csv") == differences_header + """
      changed,left,1,postcode,Ann Berg,Ann.Berg@example.com,Oslo,0150,120.50,555-0101
      changed,right,1,postcode,Ann Berg,ann.berg@example.com,Oslo,150,120.5,5550101
      changed,left,2,name+city,Émile Roux,emile@example.com,Orléans,45000,0.00,555-0102
      changed,right,2,name+city,Ã‰mile Roux,emile@example.com,OrlÃ©ans,45000,0,5550102
      changed,left,3,postcode,Cy Young,cy@example.com,Boston,02108,19.995,555-0103
      changed,right,3,postcode,Cy Young,cy@example.com,Boston,2108,20,5550103
      changed,left,4,name+city,Zoë Kraus,zoe@example.com,Köln,50667,-4.20,555-0104
      changed,right,4,name+city,ZoÃ« Kraus,zoe@example.com,KÃ¶ln,50667,-4.2,5550104
      unmatched,left,7,,"Gray, Sam",sam@example.com,Denver,80202,88.00,555-0107
      duplicate,left,9,,Ida Lund,ida@example.com,Bergen,5003,12.00,555-0109
      duplicate,right,9,,Ida Lund,ida@example.com,Bergen,5003,12,5550109
      duplicate,right,9,,Ida Lund,ida@example.com,Bergen,5003,12,5550109
      changed,left,10,name+city,José Peña,jose@example.com,Málaga,29001,310.75,555-0110
      changed,right,10,name+city,JosÃ© PeÃ±a,jose@example.com,MÃ¡laga,29001,310.75,5550110

      """
  })
}

test "cells are written in the usual order, whatever order an export has" with scenarios {
  with_samples(() => {
    write_file("left.csv", helpers.header + "1,Ann,a@x,Oslo,0150,1,555\n")
    write_file("right.csv", "phone,balance,postcode,city,email,name,id\n555,1,150,Oslo,a@x,Ann,1\n")
    expect run_command("left.csv right.csv out.csv").exit_code == 1
    expect read_file("out.csv") == differences_header + """
      changed,left,1,postcode,Ann,a@x,Oslo,0150,1,555
      changed,right,1,postcode,Ann,a@x,Oslo,150,1,555

      """
  })
}

test "a cell is written exactly as the export had it" with scenarios {
  with_samples(() => {
    line_end = each("\n", "\r\n")
    write_file("left.csv", helpers.header + "1,\"a\"\"b{line_end}e\u{301}\",b,c,d,-4.20,5\n")
    write_file("right.csv", helpers.header)
    expect run_command("left.csv right.csv out.csv").exit_code == 1

    [_, record] = csv.rows(read_file("out.csv") else "", ',') else panic("one row was lost")
    expect record[4] == "a\"b{line_end}e\u{301}" and record[8] == "-4.20"
  })
}
