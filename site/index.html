<!doctype html>
<html lang="en">
<head>
  <meta charset="utf-8">
  <meta name="viewport" content="width=device-width, initial-scale=1">
  <title>Sales Pitch Response Chart</title>
  <meta name="description" content="A day of home shopping orders, shifted back to the moments that prompted them.">
  %SCRIPTS%
  %STYLES%
</head>
<body></body>
</html>
