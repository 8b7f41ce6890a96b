import ../samples { lamp, lamps }

test "the Markdown has a box and a chain for each clause" {
  expect as_markdown(lamps(), lamp()) == """
    # Checklist for T 1: Lamps

    Product: Lamp, with no optional features

    In a chain of reasons, › goes down through a heading, and → follows a reference.

    ## Obligations (2)

    - [ ] **1.1** It shall be marked (see B).
      - Lamp: 1 › 1.1
    - [ ] **1.4** It shall sleep.
      - Lamp: 1 › 1.4

    ## Recommendations (2)

    - [ ] **1.2** It should pass A.1.
      - Lamp: 1 › 1.2
    - [ ] **A.1** It shall survive a "hard" drop.
      - Lamp: 1 › 1.2 → A.1. It says “shall”, but is reached through 1.2, which only says “should”.

    ## Permissions (1)

    - [ ] **1.3** It may be blue.
      - Lamp: 1 › 1.3

    """
}

test "the spreadsheet reads back with the obligations first" {
  expect csv.rows(as_csv(lamps(), lamp(["mains"])), ',').map(row => row.join("|")) == [
    "Done|Clause|Kind|Text|Why it applies|Evidence",
    "|§ 1.1|Obligation|It shall be marked (see B).|Lamp: 1 › 1.1|",
    "|§ 4.1|Obligation|It shall pass A.1.|Mains: 4 › 4.1|",
    `|§ A.1|Obligation|It shall survive a "hard" drop.|Mains: 4 › 4.1 → A.1|`,
    "|§ 1.2|Recommendation|It should pass A.1.|Lamp: 1 › 1.2|",
    "|§ 1.3|Permission|It may be blue.|Lamp: 1 › 1.3|",
  ]
}

expect escaped("2*3 <b>") == `2\*3 \<b>`
