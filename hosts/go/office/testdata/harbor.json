{
  "as_of": "2027-03-08T09:00:00Z",
  "sent_out": "2027-02-26T00:00:00Z",
  "children": [
    {"id": "Ada Okafor", "guardians": ["Ngozi Okafor"]},
    {"id": "Ben Reyes", "guardians": ["Marta Reyes", "Luis Reyes"]},
    {"id": "Cleo Park", "guardians": ["Hana Park"]},
    {"id": "Dev Shah", "guardians": ["Priya Shah"]},
    {"id": "Eli Novak", "guardians": ["Tom Novak"]},
    {"id": "Fay Lund", "guardians": ["Kari Lund"]},
    {"id": "Gus Moreau", "guardians": ["Inès Moreau"]}
  ],
  "slips": [
    {"id": "slip 1", "child": "Ada Okafor", "guardian": "Ngozi Okafor", "dated": "2027-03-01T00:00:00Z", "is_signed": true,
     "trip": "yes", "activities": {"gallery tour": "yes", "boat ride": "yes"}, "pickup": "Grandma Ife"},
    {"id": "slip 2", "child": "Ben Reyes", "guardian": "Luis Reyes", "dated": "2027-03-01T00:00:00Z", "is_signed": true,
     "trip": "yes", "activities": {"boat ride": "no", "tide pools": "yes"}},
    {"id": "slip 3", "child": "Ben Reyes", "guardian": "Marta Reyes", "dated": "2027-03-03T00:00:00Z", "is_signed": true,
     "trip": "yes", "activities": {"gallery tour": "yes", "boat ride": "yes"}},
    {"id": "slip 4", "child": "Cleo Park", "guardian": "Hana Park", "dated": "2027-03-02T00:00:00Z", "is_signed": true,
     "trip": "yes", "activities": {"gallery tour": "yes", "boat ride": "no", "tide pools": "no"}},
    {"id": "slip 5", "child": "Dev Shah", "guardian": "Priya Shah", "dated": "2027-03-02T00:00:00Z", "is_signed": true,
     "trip": "yes", "activities": {"gallery tour": "yes", "boat ride": "no"}},
    {"id": "slip 6", "child": "Dev Shah", "guardian": "Priya Shah", "dated": "2027-03-05T00:00:00Z", "is_signed": true,
     "activities": {"boat ride": "yes"}},
    {"id": "slip 7", "child": "Eli Novak", "guardian": "Tom Novak", "dated": "2027-03-04T00:00:00Z", "is_signed": false,
     "trip": "yes", "activities": {"gallery tour": "yes", "boat ride": "yes"}},
    {"id": "slip 8", "child": "Fay Lund", "guardian": "Kari Lund", "dated": "2027-03-04T00:00:00Z", "is_signed": true,
     "trip": "no"},
    {"id": "slip 9", "child": "Gus Moreau", "guardian": "Inès Moreau", "dated": "2027-03-04T00:00:00Z", "is_signed": true,
     "trip": "yes", "activities": {"gallery tour": "yes", "boat ride": "yes", "tide pools": "yes"}}
  ],
  "stops": [
    {"id": "Museum", "activities": [
      {"id": "gallery tour", "supervision": {"max_children": 3, "adults": 1}}
    ]},
    {"id": "Harbor", "activities": [
      {"id": "boat ride", "supervision": {"max_children": 6, "adults": 2}, "capacity": 2},
      {"id": "tide pools", "supervision": {"max_children": 5, "adults": 1}}
    ]}
  ],
  "sitting_out": {"max_children": 10, "adults": 1},
  "volunteers": [{"id": "Ms. Ito", "declines": ["boat ride"]}, {"id": "Mr. Bell"}, {"id": "Hana Park"}],
  "buses": [{"id": "Minibus", "seats": 8, "adults": 2}]
}
