scan,code,found_in
pack,S32,C3
pack,S33,C3
pack,S13,C3
sealed,C4,
sealed,C2,
