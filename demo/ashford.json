{
  "buildings": [
    {"number": "11", "street": "Mill Lane", "town": "Ashford", "postcode": "4021"},
    {"number": "14", "street": "Mill Lane", "town": "Ashford", "postcode": "4021"},
    {"number": "17", "street": "Mill Lane", "town": "Ashford", "postcode": "4021"},
    {"number": "17", "street": "Hill Lane", "town": "Ashford", "postcode": "4022"},
    {"number": "17", "street": "Mill Lane", "town": "Oxford", "postcode": "7300"},
    {"number": "12", "street": "Harbour Way", "town": "Ashford", "postcode": "4021"},
    {"number": "14", "street": "Harbour Way", "town": "Ashford", "postcode": "4021"},
    {"number": "5", "street": "Quay Street", "town": "Ashford", "postcode": "4022", "apartments": ["1", "2", "12"]},
    {"number": "8", "street": "Café Row", "town": "Oxford", "postcode": "7300"}
  ],
  "streets": [
    {"name": "Harbour Way", "town": "Ashford", "postcodes": ["4021"], "changes": [
      {"on": "1998-04-01", "former_name": "Dock Road"},
      {"on": "2010-06-01", "moves": [{"from": "10", "to": "12"}, {"from": "12", "to": "14"}]}
    ]}
  ]
}
