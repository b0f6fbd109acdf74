<!doctype html>
<html lang="en">
<head>
  <meta charset="utf-8">
  <meta name="viewport" content="width=device-width, initial-scale=1">
  <title>Degree Progress Record</title>
  <meta name="description" content="Keep track of your credits, exam attempts, deadlines and the final grades within reach.">
  %SCRIPTS%
  %STYLES%
</head>
<body></body>
</html>
