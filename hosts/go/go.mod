module school.example/fieldtrips

go 1.24
