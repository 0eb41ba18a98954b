fn at(latitude: Latitude, longitude: Longitude) -> Place { Place { latitude, longitude } }

expect at(46.0, 8.0).km_to(at(46.0, 8.0)) < 1e-6
expect (at(46.0, 8.0).km_to(at(47.0, 8.0)) - 111.19).abs() < 0.01
expect (at(60.0, 179.5).km_to(at(60.0, -179.5)) - 55.6).abs() < 0.01
expect (at(0.0, 0.0).km_to(at(0.0, 180.0)) - 20_015.1).abs() < 0.1
