test continues_reference {
  "above, the Tenant"   => true
  "of this Agreement"   => true
  "OF SECTION 4"        => true
  "and (c), the Tenant" => true
  "through 2.4."        => true
  "to a buyer"          => false
  "to Annex A."         => false
  "to the Landlord"     => false
  "of good quality"     => false
  ""                    => false
}
