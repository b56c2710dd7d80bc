// The canners that the day is planned for.
import ./canner { Canner }
import ./tables { Method }

// A canner from the canners file.
pub data NamedCanner { name: Text, method: Method, canner: Canner }
