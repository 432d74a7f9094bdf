scan,code,found_in
sealed,P1,
sealed,P2,
sealed,C3,
sealed,C5,
opened,C1,
pack,S11,C1
pack,S12,C1
pack,S31,C1
pack,S99,
