<!doctype html>
<html lang="en">
<head>
  <meta charset="utf-8">
  <meta name="viewport" content="width=device-width, initial-scale=1">
  <meta name="description" content="A shared kitchen's cleaning list, which hands each surface and machine part to a tenant by who used it and who comes next.">
  <title>Who Cleans What Tonight</title>
  %SCRIPTS%
  %STYLES%
</head>
<body></body>
</html>
