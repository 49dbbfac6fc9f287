<!doctype html>
<html lang="en">
<head>
  <meta charset="utf-8">
  <meta name="viewport" content="width=device-width, initial-scale=1">
  <title>How Many Lunches to Cook</title>
  <meta name="description" content="A cafeteria calculator that balances wasted portions against running out.">
  %SCRIPTS%
  %STYLES%
</head>
<body></body>
</html>
