expect ruled_table(["Gear", "Marks", "To"], [[["14"], ["1, 2, 3,", "4"], ["a"]], [[], ["5"], []]])
  == """
    Gear  Marks     To
    ----  -----     --
    14    1, 2, 3,  a
          4
          5

    """
