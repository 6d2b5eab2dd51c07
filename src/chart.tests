import ./game { Game }

const sea = """
            * Eskholm
                                * Dunmarrow                 * Jorrow
                                            * Ilvane
                    * Brinewick
    * Gullhallow                @ Aldermouth

                        * Fennick       * Corvessa
                                                        * Hespera
        * Lantry
                                    * Kestrand
  """

test "the chart has the map, and each port's trades and days from home" {
  var played = Game(3)
  expect played.respond("chart") == """
    {sea}

    Port        Days from Aldermouth  Makes   Wants
    Aldermouth                     0  wool    wine, spice
    Corvessa                       3  wine    grain, timber
    Dunmarrow                      3  timber  grain, salt
    Fennick                        3  grain   salt, timber
    Brinewick                      4  salt    timber, wool
    Ilvane                         4  grain   wool, wine
    Kestrand                       6  spice   salt, grain
    Eskholm                        7  timber  wine, wool
    Gullhallow                     7  wool    grain, spice
    Hespera                        8  spice   timber, wool
    Lantry                         8  wine    salt, wool
    Jorrow                         9  salt    grain, spice
    """
}

test "the days can be counted from another port" {
  var played = Game(3)
  expect played.respond("CH jor") == """
    {sea}

    Port        Days from Jorrow  Makes   Wants
    Jorrow                     0  salt    grain, spice
    Ilvane                     5  grain   wool, wine
    Dunmarrow                  7  timber  grain, salt
    Hespera                    7  spice   timber, wool
    Corvessa                   8  wine    grain, timber
    Aldermouth                 9  wool    wine, spice
    Brinewick                 11  salt    timber, wool
    Kestrand                  11  spice   salt, grain
    Fennick                   12  grain   salt, timber
    Eskholm                   13  timber  wine, wool
    Gullhallow                16  wool    grain, spice
    Lantry                    17  wine    salt, wool
    """
}
