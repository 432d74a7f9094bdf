scan,code,found_in
pack,(01)05012345678900(21)A1(10)L8(17)270731,(00)050123450000000015
pack,]d201050123456789001727073121A2,(00)050123450000000015
sealed,]C100050123450000000022,
