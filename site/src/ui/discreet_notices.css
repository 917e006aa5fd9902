.alert { align-items: center; }
