fn share_a_key(name: Str, other: Str) -> Bool { keys_of(name).any(key => keys_of(other).has(key)) }

test share_a_key {
  "Strauß", "STRAUSS"  => true
  "Yıldız", "YILDIZ"   => true
  "İpek", "ipek"       => true
  "Ian", "ian"         => true
  "Zoë", "ZOE\u{308}"  => true
  "Zoë", "Zoe"         => false
  "Akın", "Akin"       => false
  "İpek", "Ipek"       => false
  "Jo Ann", "Joann"    => false
  "Ann Lee", "Ann-Lee" => false
  "Ann Lee", "A. Lee"  => false
}
