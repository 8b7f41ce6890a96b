import ../../samples { small_source }

test "the report names the draft, has every part, and keeps the draft's words from being markup" {
  original = small_source("It shall pass [A.1].")
  amended = small_source("It should pass *all* of [A.1].\nif sun\n1.2 It shall meet [1.1].")
    .replace("# 1 ", "class toy | <Toy> | For play\nfeature sun | [x] Sun | Power\n# 1 ")
    .replace("Lamps", "Lamps_2")
  expect as_markdown(figures.of_texts(original, amended)) == """
    # Report on every product for T 1 (amended): Lamps\\_2

    {figures.explanation}

    ## What the amendment changes

    Verdicts change for 2 of 2 products.

    Not compared: \\<Toy> (added).

    | Class | Gain an obligation | Lose an obligation |
    | --- | ---: | ---: |
    | Lamp | 2 | 2 |

    ### Changed clauses

    - **1.1**
      - Original: It shall pass A.1.
      - Amended: It should pass \\*all\\* of A.1.
      - Reworded, for 2 products. Simplest: Lamp, with no optional features
      - Obligation to recommendation, for 1 product. Simplest: Lamp + \\[x] Sun
      - Obligation to left out, for 1 product. Simplest: Lamp, with no optional features
    - **1.2** (Added) It shall meet 1.1.
      - Left out to obligation, for 2 products. Simplest: Lamp, with no optional features
    - **A.1** The product shall survive a drop.
      - Obligation to recommendation, for 1 product. Simplest: Lamp + \\[x] Sun
      - Obligation to left out, for 1 product. Simplest: Lamp, with no optional features

    ## Loose ends

    These cover 4 products.

    ### Clauses that never have their full force

    - **A.1** (New) The product shall survive a drop.
      - At most a recommendation.

    ### References that lead nowhere

    - **1.2** (New) It shall meet 1.1.
      - Its reference to 1.1 leads nowhere, for 2 products. Simplest: Lamp, with no optional features

    """
}

test "a report with no amendment has only loose ends, and says that they're empty" {
  report = as_markdown(figures.of_texts(small_source("It shall pass [A.1]."), none))
  expect report.starts_with("# Report on every product for T 1: Lamps\n")
  expect report.count("\n## ") == 1 and report.count("There are none.") == 2
}
