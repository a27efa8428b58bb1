<!doctype html>
<html lang="en">
<head>
  <meta charset="utf-8">
  <meta name="viewport" content="width=device-width, initial-scale=1">
  <meta name="description" content="Pour seeds, honey and chalk dust into a piano in mid-song, and lure the hamster home.">
  <title>Hamster in the School Piano</title>
  %SCRIPTS%
  %STYLES%
</head>
<body></body>
</html>
